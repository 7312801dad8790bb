// What a guard or a rule can be refused for. from_record.stet says which refusal comes first.

part of steplimits

// A guard that can't go in a table.
pub data Refusal { field: Text, reason: RefusalReason }

pub type RefusalReason =
  | range_vanishes
  | limit_is_nan
  // The range lies between two neighboring Decimals. Only a record gives this.
  | no_decimal_fits
  // The range holds Decimals, but none once it's rounded. Only a record gives this.
  | no_decimal_survives
  // No packing meets the field's tolerance, which this holds.
  | tolerance_not_met(F64)
  // Only a scale might meet this tolerance, and the field is a Decimal that's too long for one.
  | too_many_digits(F64)
  // These two are about a tolerance, and `field` has the name that it was given for.
  | bad_tolerance(F64)
  | no_such_guard
  // These two are about site limits, and `field` has the name that they were given for.
  | no_guard_for_site
  | given_twice
  // A site's limit lies beyond the record's own guard, which this holds.
  | looser_than_record(Guard)
  // A site's limits leave an integer field none of its values.
  | no_integer_fits

Refusal is Shown {
  fn text(self) -> Text {
    match @reason {
      :range_vanishes => "{@field}: no 16-bit number lies between its limits"
      :limit_is_nan => "{@field}: one of its limits isn't a number"
      :no_decimal_fits => "{@field}: no value of its Decimal type lies between its limits"
      :no_decimal_survives => "{@field}: rounding leaves none of the field's values"
      :tolerance_not_met(tolerance) => "{@field}: no packing meets its tolerance of {tolerance}"
      :too_many_digits(tolerance) => {
        why = "a Decimal gets no scale if a limit has over {max_digits} digits"
        "{@field}: no packing meets its tolerance of {tolerance}, since {why}"
      }
      :bad_tolerance(tolerance) => "{@field}: a tolerance has to be 0 or more, and not {tolerance}"
      :no_such_guard => "{@field}: there's a tolerance for this name, but no guard"
      :no_guard_for_site => "{@field}: there are site limits for this name, but no guard"
      :given_twice => "{@field}: site limits are given twice for this name"
      :looser_than_record(own) => "{@field}: a site's limit can't be looser than the record's {own}"
      :no_integer_fits => "{@field}: no integer lies between its limits"
    }
  }
}

// A rule that no guard can stand for. Leaving it out would let through readings that it rejects.
// `field` is empty if the rule is about the record as a whole.
pub data Unreadable { field: Text, reason: UnreadableReason }

pub type UnreadableReason =
  | not_a_limit(Text)  // This has the rule as it's written.
  | not_one_value  // The limit is on an optional number, or on the items of a list.
  | holds_itself  // The record is recursive, so it has no fixed set of fields.
  | too_many_places  // The limit is on a Decimal with more than 11 places.
  | misread  // The record itself disagrees with the limits that were read from it.
  | skipped  // The record's line for Reading skips the field, which hides its type's rules.

Unreadable is Shown {
  fn text(self) -> Text {
    place = if @field.is_empty() { "" } else { "{@field}: " }
    match @reason {
      :not_a_limit(rule) => "{place}`{rule}` isn't a plain limit on one number"
      :not_one_value => "{place}a limit inside an optional or a list can't be packed"
      :holds_itself => "{place}a record that holds its own type can't be packed"
      :too_many_places => "{place}a limited Decimal can have at most {max_places} places"
      :misread => "{place}its limits can't be read exactly, so write them out as numbers"
      :skipped => "{place}a skipped field may have limits that can't be seen"
    }
  }
}
