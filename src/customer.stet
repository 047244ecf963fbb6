// Which customer a follow-up or an event is about. That's its account, which people type by hand.
import unicode

// Every spelling of an account has the same key, as "O'Neil Işık" and " o’neil  IŞIK" do. It's
// never saved, so the indexes of older data follow this rule too.
pub fn account_key(account: Str) -> Text {
  folded = unicode.words(unicode.name_key(account)).join(" ")
  if folded.is_ascii() { return folded }

  // İ has been folded to an i with a dot above, which may come after its other accents.
  var key = "", is_on_i = false
  for c in unicode.nfd(folded).chars {
    if unicode.category(c) is not :nonspacing_mark { is_on_i = c is 'i' | 'ı' }
    match c {
      'ı' => key.add("i")
      '’' => key.add("'")
      '\u{307}' if is_on_i => {}
      else => key.push_char(c)
    }
  }

  unicode.nfc(key)
}
