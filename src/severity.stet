// A row of the office's table of severities.

// A name that's safe in a path, and that has only one spelling.
pub type SeverityName = Text
  where 1 <= it.size <= 64 and it.bytes.all(c => c is 'a'..='z' | '0'..='9' | '-' | '_')

// Ten years is far more than an office allows, and keeps a slip of the keyboard out of the table.
pub type Days = Int where 0 <= it <= 3_650

// How long an owner has to correct a violation, how many days its extensions may add in all, and
// how long they have to appeal. Severities and cases from before there were appeals are read with
// this default, so it mustn't change.
pub data Terms { correction_days: Days, extension_cap_days: Days, appeal_days: Days = 30 }
