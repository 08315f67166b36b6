// The factory order and the list of backers, as spreadsheets.
import csv
import error
import server/backend { Request }
import server/http { SignedIn }
import server/sheets
import server/verbs { Verbs }
import ./orders
import ./state { database }

pub fn add_routes(edit router: backend.Router) {
  router.read("GET /downloads/:id/order.csv", order_sheet)
  router.read("GET /downloads/:id/backers.csv", backers_sheet)
}

// This goes to the factory, so it has no prices and no backers.
fn order_sheet(caller: SignedIn<Text>, request: Request, id: Str) -> http.Response {
  order = read_order(caller, request, id)
  var sheet = csv.Writer.for_people(',', [:words, :words, :words])
  sheet.write_row(["Product", "Version", "Details", "Minimum", "Quantity"])
  for line in order.lines {
    version = line.version
    sheet.write_row([
      order.title,
      version.name,
      version.detail,
      "{version.minimum}",
      "{line.quantity}",
    ])
  }

  sheets.download("factory-order.csv", sheet)
}

fn backers_sheet(caller: SignedIn<Text>, request: Request, id: Str) -> http.Response {
  order = read_order(caller, request, id)
  var sheet = csv.Writer.for_people(',', [:words, :words, :words])
  sheet.write_row(["Name", "Email", "Version"])
  for backer in order.recipients { sheet.write_row([backer.name, backer.email, backer.version]) }

  sheets.download("backers.csv", sheet)
}

fn read_order(caller: SignedIn<Text>, request: Request, id: Str) -> orders.Order {
  database.read(request, db => {
    orders.order_for(db, caller.id, id) catch refusal {
      fail if refusal.kind is :not_found { error.not_found() } else { error.forbidden() }
    }
  })
}
