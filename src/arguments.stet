// Puts a program's arguments in a standard form, so that two spellings of one command are equal.
import ./descriptions { Description, Operands, Role }

// A described option under its standard name, or an operand, whose name is empty. A program with
// per-file options starts a new section after each file, and any other has just one section.
pub data Known { section: Int, name: Text, role: Role, value: Text }

// A word that the description doesn't explain. If it follows an unknown option and could be one
// more operand, `operands_before` gives its place among the others.
pub data Unknown { section: Int, text: Text, is_operand: Bool, operands_before: Int? = none }

// The known arguments are sorted by name, and the unknown ones are in the order they were given.
pub data Form { known: List<Known> = [], unknown: List<Unknown> = [] }

type Piece =
  | option(name: Text, role: Role, value: Text)
  | unknown_option(Text)
  | operand(Text)
  | value_or_operand(Text)  // It follows an unknown option, which may or may not take a value.

pub fn standard_form(description: Description, words: [Text]) -> Form {
  pieces = settle_operands(description.operands, split_into_pieces(description, words))
  roles = operand_roles(description.operands, pieces)
  takes_more_operands = description.operands.repeated is not none
  var form = Form {}, section = 0, operand_count = 0
  for piece in pieces {
    match piece {
      :option(name, role, value) => form.known.push(Known { section, name, role, value })
      :unknown_option(text) => form.unknown.push(Unknown { section, text, is_operand: false })
      :value_or_operand(text) => {
        operands_before = if takes_more_operands { some(operand_count) } else { none }
        form.unknown.push(Unknown { section, text, is_operand: false, operands_before })
      }
      :operand(text) => if roles is some(all) {
        form.known.push(Known { section, name: "", role: all[operand_count], value: text })
        operand_count += 1
      } else {
        form.unknown.push(Unknown { section, text, is_operand: true })
      }
    }

    if description.has_per_file_options and piece.may_be_a_file() { section += 1 }
  }

  form.known = without_idle_arguments(description, form.known)

  // The sort is stable, which keeps the operands in order, and the repeats of an option too.
  form.known.sort_by(argument => (argument.section, argument.name[..]))
  form
}

fn Piece.may_be_a_file(self) -> Bool {
  match self {
    :option(_, role, _) => role is :input | :output
    :unknown_option(_) => false
    :operand(_) | :value_or_operand(_) => true
  }
}

// Drops what is ignored, and an option whose only use gives it its default.
fn without_idle_arguments(description: Description, known: [Known]) -> List<Known> {
  known.filter(argument => {
    if argument.role is :ignored_flag | :ignored_value { return false }
    default_value = description.option(argument.name)?.default_value else return true
    argument.value != default_value or known.count(other => other.name == argument.name) > 1
  })
}

fn split_into_pieces(description: Description, words: [Text]) -> List<Piece> {
  var pieces = List<Piece>(), at = 0
  while at < words.size {
    word = words[at]
    at += 1
    if word == "--" {
      pieces.extend(words[at..].map(operand => Piece.operand(operand)))
      break
    }

    if word == "-" or not word.starts_with("-") {
      may_be_a_value = pieces.last() is some(:unknown_option(last)) and not last.has('=')
      pieces.push(if may_be_a_value { :value_or_operand(word) } else { :operand(word) })
    } else if read_options(description, word, words.get(at)) is some(found) {
      pieces.extend(found.options)
      if found.took_next_word { at += 1 }
    } else {
      pieces.push(:unknown_option(word))
    }
  }

  pieces
}

data Found { options: List<Piece>, took_next_word: Bool = false }

// Reads `--name`, `--name=VALUE`, `--name VALUE`, or letters such as `-vqoVALUE`. Returns none
// unless the description explains the whole word.
fn read_options(description: Description, word: Str, next: Str?) -> Found? {
  if description.option(word) is some(option) {
    if not option.role.takes_value { return Found { options: [piece_of(option, "")] } }
    return Found { options: [piece_of(option, try next)], took_next_word: true }
  }

  if word.cut('=') is (name, some(value)) and name.char_count() > 2 {
    if description.option(name) is some(option) and option.role.takes_value {
      return Found { options: [piece_of(option, value)] }
    }
  }

  if word.starts_with("--") or not joins_letters(description) { return none }
  read_letters(description, word[1..], next)
}

fn read_letters(description: Description, letters: Str, next: Str?) -> Found? {
  var options = List<Piece>(), end = 0
  for letter in letters.chars {
    end += letter.utf8_size()
    option = try description.option("-{letter}")
    if option.role.takes_value {
      took_next_word = end == letters.size
      options.push(piece_of(option, if took_next_word { try next } else { letters[end..] }))
      return Found { options, took_next_word }
    }

    options.push(piece_of(option, ""))
  }

  Found { options }
}

// In a program with names such as -threads, an unknown -itsoffset doesn't mean `-i tsoffset`.
fn joins_letters(description: Description) -> Bool {
  description.options.all(option => {
    option.names.all(name => name.starts_with("--") or name.char_count() == 2)
  })
}

fn piece_of(option: descriptions.Option, value: Str) -> Piece {
  :option(option.names[0], option.role, value)
}

// If the command needs every word that may be an operand in order to have enough, they all are.
fn settle_operands(operands: Operands, take pieces: List<Piece>) -> List<Piece> {
  possible = pieces.count(piece => piece is :operand(_) | :value_or_operand(_))
  if possible != operands.leading.size + operands.trailing.size { return pieces }
  pieces.map(piece => if piece is :value_or_operand(text) { :operand(text) } else { piece })
}

// Returns a role for each operand, or none if that would take a guess.
fn operand_roles(operands: Operands, pieces: [Piece]) -> List<Role>? {
  count = pieces.count(piece => piece is :operand(_))
  is_count_sure = not pieces.any(piece => piece is :value_or_operand(_))
  fixed = operands.leading + operands.trailing
  if count < fixed.size {
    can_tell = is_count_sure and operands.trailing.is_empty()
    return if can_tell { copy fixed[..count] } else { none }
  }

  repeated = operands.repeated else return if count == fixed.size { fixed } else { none }

  // One more operand would shift the roles, unless they're all the same.
  if not is_count_sure and fixed.any(role => role != repeated) { return none }
  operands.leading + List.filled(count - fixed.size, repeated) + operands.trailing
}
