// What the tests of reading the pasted tables share.
import ./calendar { Calendar }
import ./expansion { Method }
import ./reading { Reading, Side, Tables }
import ./sheet { Remark }
import ./study { Study }

// One of so few choices that generated rows often nearly agree.
pub type Pick = Int where 0 <= it <= 3

pub const schedule = """
  Date,Trip ID,Service type,Route,Start time,Day type,Status
  2026-10-09,a,Local,7,07:10,,
  2026-10-10,a,LOCAL,7,12:00,,Operated
  2026-10-12,a,,,,Holiday,
  2026-10-09,b,Local,7,16:00,,Cancelled
  """

// Reads the schedule with these rows added, and these counts.
pub fn read_rows(operated: Str = "", counted: Str = "") -> Reading {
  Reading.of(Tables { operated: "{schedule}\n{operated}", counted: "date,trip,ons\n{counted}" })
}

pub fn said(remarks: [(Side, Remark)]) -> List<Text> {
  remarks.map(((side, remark)) => "{side.name} {remark.line}: {remark.text}")
}

pub fn counts_by_route(reading: Reading) -> List<(Text, Int)> {
  reading.trips.filter(trip => trip.is_counted()).map(trip => (trip.slot.route, trip.boardings()))
}

pub fn annual_by_route(reading: Reading) -> Int {
  Study(reading.trips).estimate(Method { levels: [:route], minimum: 1 }, Calendar {}).annual()
}
