// Reading a key in any keyboard layout.
import browser

// Vowel and tone signs count as letters, since Thai and Hindi have keys for them. Signs that belong
// to no one alphabet, such as µ, don't.
const non_latin_letter = `(?![\p{sc=Latin}\p{sc=Common}\p{sc=Inherited}])[\p{L}\p{M}]`

// A letter of another alphabet becomes what a US keyboard has in its place, if that's a letter or
// the question mark. The page has no other shortcuts.
pub fn in_latin(event: KeyEvent) -> KeyEvent {
  if not RegExp(non_latin_letter, "u").test(event.key) { return event }
  if event.code == "Slash" and event.shift { return KeyEvent { ..event, key: "?" } }
  letter = event.code.strip_prefix("Key") else return event
  KeyEvent { ..event, key: letter.lower_ascii() }
}
