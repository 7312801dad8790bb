// Rules that no guard can stand for, which have to be refused and not left out.
import steplimits { Unreadable, UnreadableReason, guards_of }
import ./claimed { Claimed }
import ./collecting { Celsius, Counts, Hot, Mode, OilPump, TooFine }
import ./exact_fields { neutral }
import ./helpers { Hundredths, expect_same_with_a_report }
import ./lent { Withheld }

data Related { inlet: F64, outlet: F64 } where inlet > 0, inlet < outlet
data Notched { speed: F64 } where speed < 5 or speed > 7

test "a rule that isn't a plain limit is refused" {
  expect guards_of<Related>() fails Unreadable { field: "", reason: :not_a_limit("inlet < outlet") }
  expect guards_of<Notched>() fails Unreadable {
    reason: :not_a_limit("speed < 5 or speed > 7"),
    ..,
  }

  problem = Unreadable { field: "", reason: :not_a_limit("inlet < outlet") }
  expect "{problem}" == "`inlet < outlet` isn't a plain limit on one number"
}

test "a rule that isn't a plain limit gets the same refusal with a report" {
  expect_same_with_a_report<Related>()
}

test "a claim is refused, since it doesn't give its range" {
  expect guards_of<Claimed>() fails Unreadable { reason: :not_a_limit("@level < 3.0"), .. }
}

test "an inner field is refused by its whole path" {
  expect guards_of<(OilPump, Related)>() fails Unreadable { field: "1", reason: :not_a_limit(_) }
}

data Named { name: Text } where name.size < 10
data Timed { took: Duration } where took < 5s
data Maybe { oil: Celsius? }
data Series { pumps: List<OilPump> }
data Chain { level: F64, rest: List<Chain> }

test "no rule is left out silently" {
  expect guards_of<Named>() fails Unreadable { field: "name", reason: :not_a_limit(_) }
  expect guards_of<Timed>() fails Unreadable { field: "took", reason: :not_a_limit(_) }
  expect guards_of<Maybe>() fails Unreadable { field: "oil", reason: :not_one_value }
  expect guards_of<Series>() fails Unreadable { field: "pumps.pressure", reason: :not_one_value }
  expect guards_of<Chain>() fails Unreadable { reason: :holds_itself, .. }
}

type Label = Text where it.size < 10
type Busy = Mode where it != :idle
type Few = List<F64> where it.size < 3

test "a rule on a type that holds no number is refused" {
  expect guards_of<(F64, Label)>() fails Unreadable { field: "1", reason: :not_a_limit(_) }
  expect guards_of<(F64, Busy)>() fails Unreadable { reason: :not_a_limit("it != :idle"), .. }
  expect guards_of<(F64, Few)>() fails Unreadable { field: "1", reason: :not_a_limit(_) }
}

test "a rule is found anywhere inside a list or an optional" {
  expect guards_of<List<(F64, Hot)>>() fails Unreadable { field: "1", reason: :not_one_value }
  expect guards_of<List<Hot?>>() fails Unreadable { reason: :not_one_value, .. }
  expect guards_of<List<Related>>() fails Unreadable { reason: :not_a_limit("inlet < outlet"), .. }
}

// Integers aren't confirmed at run time, so nothing else would notice if half of one were read.
data Gapped { n: Int } where n > 1 and n < 9 and n != 4
data Joined { n: Int, m: Int } where n > 1 and m < 9
data Negated { n: Int } where -n < 4
data Reaching { counts: Counts } where counts.duty < 50
type Derated = Counts where it.duty < 50

test "a rule that only looks like a limit is refused" {
  expect guards_of<Gapped>() fails Unreadable { reason: :not_a_limit(_), .. }
  expect guards_of<Joined>() fails Unreadable { reason: :not_a_limit(_), .. }
  expect guards_of<Negated>() fails Unreadable { reason: :not_a_limit(_), .. }
  expect guards_of<Reaching>() fails Unreadable { reason: :not_a_limit(_), .. }
  expect guards_of<Derated>() fails Unreadable { reason: :not_a_limit(_), .. }
}

test "a skipped field is refused, since its type's rules can't be seen" {
  expect guards_of<Withheld>() fails Unreadable { field: "coolant", reason: :skipped }
  expect guards_of<(OilPump, Withheld?)>() fails Unreadable { field: "1.coolant", reason: :skipped }
}

type Nest = distinct List<Nest>
data Roost { nest: Nest }

test "a distinct type that holds itself is refused" {
  expect guards_of<Roost>() fails Unreadable { field: "nest", reason: :holds_itself }
}

data Assay { trace: TooFine } where trace < 1

test "a limit on a Decimal with more than 11 places is refused" {
  expect guards_of<Assay>() fails Unreadable { field: "trace", reason: :too_many_places }
}

const shifted = neutral - 6.6

data Computed { ph: Hundredths } where ph < shifted

test "a Decimal's limit that can't be relied on is refused" {
  expect guards_of<Computed>() fails Unreadable { reason: :not_a_limit("ph < shifted"), .. }
}

test "the message for each unreadable rule names the field" {
  reason = each(
    UnreadableReason.not_a_limit("oil != 3"),
    :not_one_value,
    :holds_itself,
    :too_many_places,
    :misread,
    :skipped,
  )
  expect "{Unreadable { field: "pump.oil", reason }}".starts_with("pump.oil: ")
}
