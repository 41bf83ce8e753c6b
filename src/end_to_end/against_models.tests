// Compares the whole output with slow, plain models, on generated deliveries.
import csv
import server/scenarios { remove_file, write_file }
import ../deliveries { Delivery }
import ../main { with_tool }
import ../model_report
import ./running { blocks_of, ledger_by_page, pages_in, run_for_ledger, run_with }
import ./writing { single_pages, stamp, write_delivery, write_volume }

type Page = Int where 1 <= it <= 6
type VolumeNumber = Int where 9 <= it <= 11

type Event =
  | deliver(VolumeNumber, Page)
  | replace(VolumeNumber, Page)  // both delivered and declared
  | promise(VolumeNumber, Page)  // only declared
  | lose(VolumeNumber, Page)     // indexed, but with no file
  | withhold(Page)

// Reads the volumes in turn, as a clerk would.
fn model_status(events: [Event], page: Page) -> Str {
  var rows = 0, has_any_file = false, has_right_file = false, was_replaced = false
  for volume in 9..=11 {
    is_lost = events.has(:lose(volume, page))
    is_sent = events.has(:deliver(volume, page)) or events.has(:replace(volume, page))
    has_file = is_sent and not is_lost
    if events.has(:replace(volume, page)) or events.has(:promise(volume, page)) {
      (rows, has_right_file, was_replaced) = (0, has_file, true)
    }

    if is_sent or is_lost { rows += 1 }
    if has_file { has_any_file = true }
    if has_file and not was_replaced { has_right_file = true }
  }

  if events.has(:withhold(page)) {
    return if has_any_file or was_replaced { "disputed" } else { "withheld" }
  }

  if rows == 1 and has_right_file { return "present" }
  if rows > 1 or has_any_file { "disputed" } else { "missing" }
}

// Writes the volumes, and returns the rows of the declarations.
fn act_out(events: [Event]) -> Text {
  var declared = "span,AB001,AB006,\n", indexed = Map<Int, List<Int>>()
  for event in events {
    if event is :deliver(volume, page) | :replace(volume, page) | :lose(volume, page) {
      indexed.get_or_insert(volume, []).push_unique(page)
    }

    if event is :replace(volume, page) | :promise(volume, page) {
      declared.add("replaced,{stamp(page)},{stamp(page)},V{volume}\n")
    }

    if event is :withhold(page) { declared.add("withheld,{stamp(page)},{stamp(page)},\n") }
  }

  write_file("box/letter.txt", "")
  for volume, pages in indexed { write_volume("V{volume}", single_pages(pages)) }
  for event in Set.of(events) {
    if event is :lose(volume, page) { remove_file("box/V{volume}/IMAGES/{stamp(page)}.tif") }
  }

  declared
}

test "the ledger and the report agree with a plain model" (events: List<Event>) with scenarios {
  with_tool(() => {
    declared = act_out(events)
    span = pages_in("AB001 - AB006")
    ledger = run_for_ledger(declared).stdout
    counted = csv.rows(ledger, ',')[1..].flat_map(cells => {
      pages_in("{cells[0]} - {cells[1]}").map(page => "{page} {cells[3]}")
    })

    expect counted == span.map(page => "{page} {model_status(events, page)}")

    letter = run_with(declared).stdout
    for status in ["present", "withheld", "missing", "disputed"] {
      expect letter.contains(
        "  {span.count(page => model_status(events, page) == status)} {status}\n"
      )
    }

    gaps = (letter.cut_text("Unexplained gaps\n").1 else "").cut_text("\n\n").0
    expect gaps.lines().flat_map(line => pages_in(line.cut(':').0.cut('(').0))
      == span.filter(page => model_status(events, page) == "missing")
  })
}

pub fn expect_agreement_with_model(delivery: Delivery) {
  write_delivery(delivery)
  letter = run_with(delivery.declarations())
  expect blocks_of(letter.stdout) == model_report.letter(delivery)
  expect letter.exit_code == model_report.exit_code(delivery)
  expect ledger_by_page(delivery.declarations()) == model_report.ledger(delivery)
}

test "every line of the report agrees with a plain model" (
  events: List<deliveries.Event>,
  is_order_declared: Bool,
) with scenarios {
  with_tool(() => expect_agreement_with_model(Delivery.new(events, is_order_declared)))
}
