// One campaign: what's offered, beside a panel for whatever this person can do about it.
import ../../src/campaigns { CampaignPage, Listing }
import ../../src/rankings
import ./allowance_card { AllowanceCard }
import ./ballot { Ballot }
import ./campaign_heading { Heading }
import ./draft_panel { DraftPanel, RunAgainButton }
import ./layout { Layout }
import ./result_panel { MadeBadge, OrderPanel, ResultPanel }
import ./running_panel { CallOffButton, RunningPanel }
import ./sign_in { SignInButton }
import ./takedown { PutBackButton, TakeDownButton, TakedownNotice }
import ./version_list { VersionList }

view CampaignScreen(id: Text) at "/campaigns/{id}" in Layout {
  live page = await Server.campaigns.get(id)
  live ranking = await Server.rankings.mine(id)
  live listing = @page.listing

  <title>{@listing.offer.title}</title>
  <main class="flow">
    if @listing.takedown is some(takedown) { <TakedownNotice takedown={takedown}/> }
    <Heading listing={@listing}/>
    if @listing.phase is :open(_) and @page.part is :member {
      <Ballot listing={@listing} saved={@ranking}/>
    } else {
      <div class="with-panel">
        <section>
          <h2>"Versions"</h2>
          <VersionList offer={@listing.offer}>
            view aside(version) {
              if @listing.phase is :decided(decision) {
                <MadeBadge
                  order={decision.order}
                  version={version}
                  minimum={@listing.offer.versions[version].minimum}
                />
              }
            }
          </VersionList>
          if @listing.phase is :decided(_) { <HowItWasDecided/> }
        </section>
        <aside>
          <Panel page={@page} ranking={@ranking}/>
          if @page.allowance is some(allowance) {
            <AllowanceCard listing={@listing} allowance={allowance}/>
          }
          if @page.part is :creator and @listing.phase is :decided(_) | :called_off(_) {
            <RunAgainButton id={id}/>
          }
        </aside>
      </div>
    }
    if @listing.phase is :open(_) and @page.may_call_off { <p><CallOffButton id={id}/></p> }
    if @listing.phase is not :draft and @page.may_take_down {
      <p>
        if @listing.takedown is some(takedown) {
          <PutBackButton id={id} takedown={takedown}/>
        } else {
          <TakeDownButton id={id} is_open={@listing.phase is :open(_)}/>
        }
      </p>
    }
  </main>
}

view Panel(page: CampaignPage, ranking: [Size]) {
  match page.listing.phase {
    :draft => <DraftPanel listing={page.listing}/>
    :open(closes_at) if page.allowance is some(allowance) => <RunningPanel
      listing={page.listing}
      closes_at={closes_at}
      allowance={allowance}
    />
    :open(_) => <VisitorPanel/>
    :called_off(ending) => <div class="card stack">
      <h2>"Called off by {if ending.is_by_staff { "staff" } else { page.listing.creator }}"</h2>
      <p class="reason">{ending.reason}</p>
      <p class="muted">"No version is being made."</p>
    </div>
    :decided(decision) if page.part is :creator => <OrderPanel
      id={page.listing.id}
      offer={page.listing.offer}
      order={decision.order}
    />
    :decided(decision) if not ranking.is_empty() => <ResultPanel
      offer={page.listing.offer}
      creator={page.listing.creator}
      order={decision.order}
      ranking={ranking}
    />
    :decided(_) => <ClosedPanel is_visitor={page.part is :visitor}/>
    :counting => <p class="alert">"Rankings are locked. The result will be here in a moment."</p>
  }
}

view HowItWasDecided() {
  <h2 class="later">"How it was decided"</h2>
  <p class="muted">
    "The version that was furthest short was dropped, until all that were left met their minimums. If the creator allowed spare units, those could then rescue a dropped version. The rounds and rescues could give away people's rankings, so they aren't shown. "
    <a href="/how-it-works">"See an example"</a>
  </p>
}

view VisitorPanel() {
  <div class="card stack">
    <h2>"Want one?"</h2>
    <p class="muted">
      "Rank the versions that you'd accept, in private. You'll get the highest one that's made."
    </p>
    <SignInButton class="primary">"Sign in to rank them"</SignInButton>
  </div>
}

view ClosedPanel(is_visitor: Bool) {
  <div class="card stack">
    <h2>"This campaign has closed"</h2>
    <p class="muted">"Each backer gets the highest version on their list that's being made."</p>
    if is_visitor { <SignInButton>"Sign in to see your version"</SignInButton> }
  </div>
}
