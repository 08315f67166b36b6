// A creator's factory order, and who gets which version. Only the order is printed.
import icons { Icon }
import locale
import extra/data_table { DataTable, FilterOption, Query, ServerPage }
import ../../src/orders { Line, Order }
import ../../src/recipients { Recipient }
import ./layout { Layout }
import ./swatches { Swatch }

view OrderScreen(id: Text) at "/campaigns/{id}/order" in Layout {
  live order = await Server.orders.get(id)

  <title>"Factory order for {@order.title}"</title>
  <main class="flow">
    <header>
      <hgroup>
        <h1>"Factory order"</h1>
        <p>
          <a href="/campaigns/{id}">{@order.title}</a>
          ", closed {locale.date_time(@order.closed_at)}"
        </p>
      </hgroup>
      if not @order.lines.is_empty() {
        <div class="row screen-only">
          <button on.click={Window.print()}><Icon name={icons.printer}/>"Print"</button>
          <a class="button primary" href="/downloads/{id}/order.csv" download="">
            <Icon name={icons.download}/>
            "Download order"
          </a>
        </div>
      }
    </header>
    if @order.lines.is_empty() {
      <p class="empty">"No version reached its minimum, so there's nothing to order."</p>
    } else {
      <Totals order={@order}/>
      <Lines lines={@order.lines}/>
      <Recipients id={id} lines={@order.lines}/>
    }
  </main>
}

view Totals(order: Order) {
  <dl class="stats">
    <div>
      <dt>"Units to make"</dt><dd>{order.lines.sum(line => line.quantity).with_commas()}</dd>
    </div>
    <div class="screen-only">
      <dt>"Spares"</dt><dd>{order.lines.sum(line => line.spares).with_commas()}</dd>
    </div>
    <div><dt>"Versions"</dt><dd>"{order.lines.size}"</dd></div>
    <div class="screen-only">
      <dt>"Sales at your prices"</dt>
      <dd>{locale.money(order.sales, order.currency.code)}</dd>
    </div>
    <div class="screen-only">
      <dt>"Backers who get none"</dt><dd>{order.left_out.with_commas()}</dd>
    </div>
  </dl>
}

view Lines(lines: List<Line>) {
  live columns = [
    data_table.column("version.name", "Version", cell_class: "wrap"),
    data_table.column("version.detail", "Details", cell_class: "wrap"),
    data_table.column("version.minimum", "Minimum"),
    data_table.column("backers", "Backers"),
    data_table.column("spares", "Spares"),
    data_table.column("quantity", "Quantity"),
  ]
  live table = data_table.table(lines, line => line.version.name, @columns)

  <div class="lines">
    <data_table.Table table={@table} label="Factory order">
      view cell(line, field) {
        match field {
          "version.name" => <span class="row">
            <Swatch color={line.version.color}/>{line.version.name}
          </span>
          "quantity" => <strong>{line.quantity.with_commas()}</strong>
          else => "{@table.cell_text(line, field)}"
        }
      }
    </data_table.Table>
  </div>
}

view Recipients(id: Text, lines: List<Line>) {
  var query = Query {}
  var found: ServerPage<Recipient>? = none
  var failure: Text? = none

  live versions = lines.map(it => FilterOption { value: it.version.name, label: it.version.name })
  live columns = [
    data_table.column("name", "Name", cell_class: "wrap"),
    data_table.column("email", "Email", cell_class: "wrap"),
    data_table.column("version", "Version", options: @versions, cell_class: "wrap"),
  ]
  live table = data_table.table(
    @found?.rows,
    backer => backer.id,
    @columns,
    @query,
    default_sort: "name",
    server_total: @found?.total else 0,
    is_loading: @found?.query != @query,
    on.query: @query = value,
  )

  // The list never changes. A live query would search all of it again after each save.
  task load {
    run while @failure is none
    restart on @query

    @found = await Server.recipients.page(id, @query) catch e {
      @failure = e.message
      return
    }
  }

  <section class="recipients screen-only">
    <header>
      <h2>"Who gets which"</h2>
      <a class="button" href="/downloads/{id}/backers.csv" download="">
        <Icon name={icons.download}/>
        "Download backers"
      </a>
    </header>
    if @failure is some(message) {
      <p role="alert">"{message} " <button on.click={@failure = none}>"Try again"</button></p>
    } else {
      <DataTable table={@table} label="Backers"/>
    }
  </section>
}
