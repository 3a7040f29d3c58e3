// A row of the office's table of severities.

// A name that's safe in a path, and that has only one spelling.
pub type SeverityName = Text
  where 1 <= it.size <= 64 and it.bytes.all(c => c is 'a'..='z' | '0'..='9' | '-' | '_')

// Ten years is far more than an office allows, and keeps a slip of the keyboard out of the table.
pub type Days = Int where 0 <= it <= 3_650

// How long an owner has to correct a violation, and how many days its extensions may add in all.
pub data Terms { correction_days: Days, extension_cap_days: Days }
