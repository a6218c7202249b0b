// Why a scenario or an outage couldn't be read, and the words that say so.
import json

// A farm's `position` counts from 0, and it has no `name` here if that's missing or blank.
pub type ReadError =
  | bad_limit(cable: Text, reason: Text)
  | bad_fraction(position: Int, name: Text?, cable: Text, reason: Text)
  | unknown_field(name: Text, error: json.Error)
  | malformed(json.Error)

pub type OutageReadError =
  | bad_scenario(ReadError)
  | bad_period(position: Int, change: BadChange)  // The first period's position is 0.
  | unknown_field(name: Text, error: json.Error)
  | malformed(json.Error)

pub type BadChange =
  | limit(cable: Text, reason: Text)
  | fraction(farm: Text, cable: Text, reason: Text)
  | available(farm: Text, turbine: Text, reason: Text)
  | whole_farm(field: Text, farm: Text, reason: Text)

pub ReadError is Shown {
  fn text(self) -> Text {
    match self {
      :bad_limit(cable, reason) => limit_message(cable, reason)
      :bad_fraction(position, name, cable, reason) => {
        farm = if name is some(given) { farm_called(given) } else { "farms[{position}]" }
        fraction_message(farm, cable, reason)
      }
      :unknown_field(name, error) => unknown_field_message(name, error)
      :malformed(error) => malformed_message(error)
    }
  }
}

pub OutageReadError is Shown {
  fn text(self) -> Text {
    match self {
      :bad_scenario(error) => "{error}"
      :bad_period(position, change) => "periods[{position}]: {change}"
      :unknown_field(name, error) => unknown_field_message(name, error)
      :malformed(error) => malformed_message(error)
    }
  }
}

pub BadChange is Shown {
  fn text(self) -> Text {
    match self {
      :limit(cable, reason) => limit_message(cable, reason)
      :fraction(farm, cable, reason) => fraction_message(farm_called(farm), cable, reason)
      :available(farm, turbine, reason) =>
        "the available output of turbine \"{turbine}\" of {farm_called(farm)} {reason}"
      :whole_farm(field, farm, reason) => "in {field}, {farm_called(farm)} {reason}"
    }
  }
}

fn farm_called(name: Str) -> Text { "farm \"{name}\"" }

fn limit_message(cable: Str, reason: Str) -> Text { "the limit of cable \"{cable}\" {reason}" }

fn fraction_message(which_farm: Str, cable: Str, reason: Str) -> Text {
  "the fraction of {which_farm} on cable \"{cable}\" {reason}"
}

fn malformed_message(error: json.Error) -> Text {
  // std reads valid JSON of any size. It's only its search for a syntax error that has a limit.
  if error.cause is :too_large { return "must be JSON in UTF-8, but is damaged or cut short" }
  error.public_message()
}

const not_allowed = " isn't allowed here"

// Only std's wording tells this error from the others.
pub fn is_about_unknown_field(error: json.Error) -> Bool { "{error.reason}".contains(not_allowed) }

// std's message has the field's place and any "Did you mean". But its subject is "the name at
// column 9", or for a near miss the name, less anything up to a quote in it.
fn unknown_field_message(name: Str, error: json.Error) -> Text {
  (message, reason) = ("{error}", "{error.reason}")
  (before, _) = reason.cut_text(not_allowed)
  (line, some(subject)) = before.cut_text(": ") else return message
  if subject == name { return message }
  column = subject.strip_prefix("the name") else ""
  message.replace(before, "{line}: the field \"{name}\"{column}")
}
