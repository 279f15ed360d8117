// Reads what the designer wants to send to the printer. Lengths are in millimeters.
import vectors { vec2 }
import ./geometry { Spot }

pub type SchemeNumber = Int where it >= 1

pub data Order { scheme_number: SchemeNumber, motif_length: F64, roller: F64?, sheet: Spot? }

pub table Length | least: F64 | most: F64 | what: Str {
  size           | 10.0       | 500.0     | "a length"
  roller         | 100.0      | 2000.0    | "a length"
  sheet          | 50.0       | 2000.0    | "WIDTHxHEIGHT, each"
}

pub type Problem = bad_number | bad_length(Length) | needs_size | needs_print(Length)

pub fn Problem.message(self) -> Text {
  match self {
    :bad_number => "--print has to be a scheme's number, such as 1"
    :bad_length(option) => "--{option.name} has to be {option.what} from {option.least} to {option.most}, in millimeters and with no unit"
    :needs_size => "--print needs --size"
    :needs_print(option) => "--{option.name} needs --print"
  }
}

// Takes the options as they were typed. Returns none if there are none.
pub fn parse(print: Text?, size: Text?, roller: Text?, sheet: Text?) -> Order? {
  number = print else {
    if size is not none { fail Problem.needs_print(:size) }
    if roller is not none { fail Problem.needs_print(:roller) }
    if sheet is not none { fail Problem.needs_print(:sheet) }
    return none
  }

  Order {
    scheme_number: parse_number(number),
    motif_length: Length.size.parse(size else fail Problem.needs_size),
    roller: roller.map(text => Length.roller.parse(text)),
    sheet: sheet.map(text => parse_sheet(text)),
  }
}

fn parse_number(text: Str) -> SchemeNumber {
  if text.is_empty() or not text.bytes.all(byte => byte.is_digit()) { fail Problem.bad_number }

  // A number that overflows is well-formed, and gets the same answer as any that's too large.
  SchemeNumber.of(text.to_int() else Int.max_value()) else fail Problem.bad_number
}

fn parse_sheet(text: Str) -> Spot {
  (width, some(height)) = text.cut('x') else fail Problem.bad_length(:sheet)
  vec2(Length.sheet.parse(width), Length.sheet.parse(height))
}

fn Length.parse(self, text: Str) -> F64 {
  is_plain = text.bytes.all(byte => byte.is_digit() or byte == '.')
  if is_plain and text.to_float() is some(length) and @least <= length <= @most { return length }
  fail Problem.bad_length(self)
}
