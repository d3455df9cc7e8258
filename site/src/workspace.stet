// The trips in use, and what the chosen method makes of them.
import ./expansion { Method }
import ./nesting
import ./reading { Reading }
import ./sample { Sample }
import ./study { Study }
import ./year { Calendar }

live example = Sample()
live reading = Reading.of(@example.tables)

pub live current = Study(@reading.trips)
pub live estimate = @current.estimate(Method { levels: nesting.standard, minimum: 5 }, Calendar {})
