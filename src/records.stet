// The rows that the server saves. A form shows the message that follows each `where`.
import text_search
import ../share/calendar { Span }

pub type Name = Text
  where not it.is_blank() and it.char_count() <= 100, "Enter a name of up to 100 characters."

// Accents, capitals and extra spaces don't make a name another one.
pub fn is_same_name(a: Str, b: Str) -> Bool { name_key(a) == name_key(b) }

fn name_key(name: Str) -> Text { text_search.fold(name).words().list().join(" ") }

expect is_same_name("José Luna", " JOSE  luna") and not is_same_name("José Luna", "José Lunas")

pub type RestMonths = Int where 0 <= it <= 240, "Enter a number of months from 0 to 240."

// What the assembly has decided. Nobody can be named until the secretary has entered it.
pub data Town { name: Name, rest_months: RestMonths }

pub type Home = in_town | abroad

// A member of the town, who may not have an account.
pub data Person { name: Name, home: Home }

pub type Duties = Text where it.char_count() <= 1_000, "Keep the duties to 1,000 characters."
pub type TermMonths = Int where 1 <= it <= 120, "Enter a number of months from 1 to 120."

// `months` is how long a term usually lasts. It only suggests a term's last day.
pub data Post { name: Name, duties: Duties, months: TermMonths }

// The assembly has named the holder to a post for these days. The holder gets the credit.
pub data Term { post_id: Text, holder_id: Text, span: Span }

// Why someone is serving a term.
pub type Basis = in_person

// Days of a term that one person serves, or has promised to. The rest that follows is theirs.
pub data Service { term_id: Text, server_id: Text, span: Span, basis: Basis }
