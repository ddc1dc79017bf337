// What's promised of a bowl that's made.
import ../book { Book }
import ../bowls { Bake, Bowl }
import ../marks { Mark }
import ./planning { is_as_marked }

// It holds just what it was marked with, and has no overpour and nothing to add.
pub spec fn leaves_made_bowls_alone(book: Book, bake: Bake) -> Bool {
  every mark in book.marks { shows_as_made(bake, mark) }
}

pub spec fn shows_as_made(bake: Bake, mark: Mark) -> Bool {
  bake.bowl(mark.bowl) is some(bowl) and is_left_as_made(mark, bowl)
}

pub spec fn is_left_as_made(mark: Mark, bowl: Bowl) -> Bool {
  is_as_marked(mark, bowl) and every row in bowl.rows {
    row.written is none and row.target == row.planned and row.wanted == row.planned
  }
}

pub spec fn is_blank_if_made(book: Book, bowl: Bowl) -> Bool {
  not book.is_marked(bowl.id) or not bowl.has_writing()
}
