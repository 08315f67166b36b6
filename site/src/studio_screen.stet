// The campaigns that the user has created.
import ../../src/drafts
import ./layout { Layout }

view StudioScreen() at "/" in Layout {
  live titles = await Server.drafts.titles()

  <h1>"Your campaigns"</h1>
  <ul class="list">
    for i, title in @titles key i { <li>{title}</li> }
  </ul>
  <button on.click={Server.sign_out("/")}>"Sign out"</button>
}
