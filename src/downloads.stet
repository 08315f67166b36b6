// The factory order and the list of backers, as spreadsheets.
import calls
import csv
import error
import server/backend { Request }
import server/http { SignedIn }
import server/sheets
import server/verbs { Verbs }
import ./backers
import ./orders
import ./recipients { Recipient }
import ./state { database }

pub fn add_routes(edit router: backend.Router) {
  router.read("GET /downloads/:id/order.csv", order_sheet)
  router.stream("GET /downloads/:id/backers.csv", backers_sheet)
}

// This goes to the factory, so it has no prices and no backers.
fn order_sheet(caller: SignedIn<Text>, request: Request, id: Str) -> http.Response {
  order = database.read(request, db => {
    orders.order_for(db, caller.id, id) catch refusal { fail as_error(refusal) }
  })

  // A spreadsheet mustn't change the creator's words, but it should take the last two as numbers.
  var sheet = csv.Writer.for_people(',', [:words, :words, :words, :general, :general])
  sheet.write_row(["Product", "Version", "Details", "Minimum", "Quantity"])
  for line in order.lines {
    version = line.version
    sheet.write_row([
      order.title,
      version.name,
      version.detail,
      "{version.minimum}",
      "{line.quantity}",
    ])
  }

  sheets.download("factory-order.csv", sheet)
}

// This can be hundreds of megabytes, so it's sent as it's read.
fn backers_sheet(caller: SignedIn<Text>, edit out: http.Stream, request: Request, id: Str) {
  var sheet = csv.Writer.for_people(',', [:words, :words, :words])
  sheet.write_row(["Name", "Email", "Version"])
  out.send_with(http.bytes(200, sheets.content_type, []).as_attachment("backers.csv"), to => {
    to.add("\u{feff}")  // Excel needs this mark.
    var after = ""
    loop {
      (batch, last_id) = read_batch(caller, request, id, after)
      for backer in batch { sheet.write_row([backer.name, backer.email, backer.version]) }
      to.add(sheet.take_text())
      after = last_id else break
    }
  })
}

// Returns those of the next backers who get a version, and the last backer's id if there are any.
fn read_batch(
  caller: SignedIn<Text>,
  request: Request,
  id: Str,
  after: Str,
) -> (List<Recipient>, Text?) {
  database.read(request, db => {
    backer_ids = backers.batch_after(db, id, after)
    batch = recipients.among(db, caller.id, id, backer_ids) catch refusal { fail as_error(refusal) }
    (batch, backer_ids.last())
  })
}

fn as_error(refusal: calls.CallError) -> error.Error {
  if refusal.kind is :not_found { error.not_found() } else { error.forbidden() }
}
