// Lays out what the commands print.
import ./machine { Fault }

pub fn outcome(test_name: Str, fault: Fault?) -> Text {
  some(found) = fault else return "{test_name} passes\n"
  "{test_name} fails at line {found.line}: {found.reason}\n"
}
