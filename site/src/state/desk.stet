// What's on the baker's desk.
import ../rules/sample
import ../working/sheet { Sheet }

pub live book = sample.bakery()
pub live sheet = Sheet(@book, [])
