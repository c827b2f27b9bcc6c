// Every charge to the allowance, to check against the employer's own count.
import browser
import csv
import fields
import icons { Icon }
import locale
import time { Date }
import extra/data_table { DataTable, column }
import ../../share/durations
import ../../share/spans
import ../../src/hours
import ../../src/sessions { Booking }
import ./layout { Shell }
import ./parts { AllowanceMeter }
import ./wording

data Charge {
  id: Text,
  day: Date,
  name: Text,
  department: Text,
  times: Text,
  status: Text,
  minutes: Int,
}

Charge is fields.Fields

view HoursScreen() at "/hours" in Shell {
  live balance = await Server.hours.balance()
  live bookings = await Server.sessions.list()
  live charges = @bookings.flat_map(charges_for)
  live columns = [
    column("day", "Session"),
    column("name", "Member", filter: true),
    column("department", "Department", filter: true),
    column("times", "Time off", sortable: false),
    column("status", "Status"),
    column("minutes", "Paid time", numeric: true, searchable: false),
  ]
  live table = data_table.table(@charges, charge => charge.id, @columns, default_sort: "day")
  live total = @table.matching_rows().sum(charge => charge.minutes)

  <title>"Paid hours"</title>
  <header>
    <hgroup>
      <h1>"Paid hours"</h1>
      <p>"Every charge to the shared allowance."</p>
    </hgroup>
    <button
      disabled={@total == 0}
      on.click={Files.download(File([sheet(@table.matching_rows())], "paid-hours.csv"))}
    >
      <Icon name={icons.download}/>"Download"
    </button>
  </header>
  <AllowanceMeter balance={@balance}/>
  <DataTable table={@table} label="Charges" empty="Nothing has been charged yet.">
    view buttons() { <strong>"Total: {durations.text(@total)}"</strong> }
    view cell(charge, field) {
      match field {
        "day" => "{locale.date(charge.day)}"
        "status" => <span class="badge" class.warning={charge.status == "Booked"}>
          {charge.status}
        </span>
        "minutes" => "{durations.text(charge.minutes)}"
        else => "{@table.cell_text(charge, field)}"
      }
    }
  </DataTable>
}

fn charges_for(booking: Booking) -> List<Charge> {
  booking.attendees.filter(person => not person.time_off.is_empty()).map(person => Charge {
    id: "{booking.id} {person.id}",
    day: spans.day_of(booking.span.from),
    name: person.name,
    department: person.department,
    times: wording.all_times(booking.span, person.time_off),
    status: if booking.stage is :held { "Used" } else { "Booked" },
    minutes: spans.total_minutes(person.time_off),
  })
}

fn sheet(charges: [Charge]) -> Text {
  var writer = csv.Writer.for_people(',', [:general, :words, :words, :words, :words])
  writer.write_row(["Session", "Member", "Department", "Time off", "Status", "Paid minutes"])
  for it in charges {
    writer.write_row(["{it.day}", it.name, it.department, it.times, it.status, "{it.minutes}"])
  }

  "\u{feff}{writer.take_text()}"  // Excel needs that mark to read UTF-8.
}
