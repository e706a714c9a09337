// What a person, a crew, a block or a grape may be called.
import unicode

pub type Name = Text where 1 <= it.char_count() <= 100 and not unicode.trim(it).is_empty()
