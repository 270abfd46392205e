// A command line in standard form, with the paths that have to be looked up to compare it.
import ./arguments { Form, Known }
import ./commands { Command }
import ./descriptions { Description }

pub type Use =
  | script
  | input
  | output
  | folder
  | mention  // It's part of an unknown word or a mixed value, and may not be a path at all.

// A fragment is a mention that may be just a piece of a name, as 1.srt is of 'Episode 1.srt'.
pub data Reference { use: Use, path: Text, is_fragment: Bool = false }

pub data Invocation {
  program: Text,
  form: Form = Form {},  // Its paths are blank, since what counts is where they lead.
  references: List<Reference> = [],
  variables: List<Text> = [],
  uses_working_folder: Bool = false,
}

pub fn Invocation.of(described: [Description], command: Command) -> Invocation {
  claim if command.script is some(path) { result.references.has(Reference { use: :script, path }) }
  claim if descriptions.find(described, command.program) is some(description) {
    result.variables == description.variables
      and keeps_all_of(arguments.standard_form(description, command.arguments), result)
  } else {
    result.form.unknown.map(word => word.text) == command.arguments and result.uses_working_folder
  }

  description = descriptions.find(described, command.program) else return undescribed(command)
  var form = arguments.standard_form(description, command.arguments)
  references = references_of(command, form)
  for edit argument in form.known {
    if reference_in(argument) is not none { argument.value = "" }
  }

  Invocation {
    program: description.names[0],
    variables: description.variables,
    uses_working_folder: description.uses_working_folder
      or form.unknown.any(word => word.is_operand),
    references,
    form,
  }
}

// Only a path loses its spelling, and it's then looked up.
spec fn keeps_all_of(form: Form, invocation: Invocation) -> Bool {
  invocation.form.unknown == form.unknown
    and invocation.form.known.size == form.known.size
    and every at, argument in form.known {
      if argument.role is :input | :output | :folder {
        invocation.form.known[at] == Known { ..argument, value: "" }
          and any reference in invocation.references { stands_for(reference, argument) }
      } else {
        invocation.form.known[at] == argument
      }
    }
}

spec fn stands_for(reference: Reference, argument: Known) -> Bool {
  match (argument.role, reference.use) {
    (:input, :input) => spells(argument.value, reference.path, "/dev/stdin")
    (:output, :output) => spells(argument.value, reference.path, "/dev/stdout")
    (:folder, :folder) => reference.path == argument.value
    else => false
  }
}

spec fn spells(value: Str, path: Str, standard_stream: Str) -> Bool {
  if value is "-" | "pipe:" | "fd:" {
    path == standard_stream
  } else if value.strip_prefix("pipe:") is some(rest) and rest.to_int() is some(number) {
    path == "/dev/fd/{number}"
  } else {
    path == value
  }
}

fn undescribed(command: Command) -> Invocation {
  // Every argument is kept, as it was written and in its place.
  claim result.form.unknown.map(word => word.text) == command.arguments

  unknown = command.arguments.map(text => arguments.Unknown { section: 0, text, is_operand: false })
  form = Form { unknown }
  references = references_of(command, form)
  Invocation { program: command.program, form, references, uses_working_folder: true }
}

fn references_of(command: Command, form: Form) -> List<Reference> {
  var references = List<Reference>()
  if command.script is some(path) { references.push(Reference { use: :script, path }) }
  references.extend(form.known.filter_map(argument => reference_in(argument)))
  mixed = form.known.filter(argument => argument.role is :mixed_value)
  references.extend(mixed.flat_map(argument => mentions_in(argument.value)))
  references.extend(form.unknown.flat_map(word => mentions_in(word.text)))
  references
}

fn reference_in(argument: Known) -> Reference? {
  match argument.role {
    :input => Reference { use: :input, path: path_of(argument.value, "/dev/stdin") }
    :output => Reference { use: :output, path: path_of(argument.value, "/dev/stdout") }
    :folder => Reference { use: :folder, path: argument.value }
    :flag | :value | :mixed_value | :ignored_flag | :ignored_value => none
  }
}

// Most programs call a standard stream `-`. ffmpeg has more names for it, and for any descriptor.
fn path_of(value: Str, standard_stream: Str) -> Text {
  if value is "-" | "pipe:" | "fd:" { return standard_stream }
  number = (value.strip_prefix("pipe:") else return value).to_int() else return value
  "/dev/fd/{number}"
}

const separators = ascii_set("=:,;@'\"[] ")

// A word may name a file that the job has read and closed, as in -gterms.tbx or
// subtitles=ep1.srt:charenc=UTF-8. The same word then means other work in another folder.
fn mentions_in(word: Str) -> List<Reference> {
  var names: List<Text> = [word]
  if word.cut('=').1 is some(value) { names.push(value) }
  if word.starts_with("-") and word.get(1) is some(letter) and letter.is_letter() {
    names.push(word[2..])
  }

  names.extend(names_among_settings(word))
  whole = Set.of(names)
  paths = Set.of(names + fragments_of(word)).keys().filter(path => not path.is_empty())
  paths.map(path => Reference { use: :mention, path, is_fragment: not whole.has(path) })
}

pub fn fragments_of(text: Str) -> List<Text> { text.split_in(separators).map(part => copy part) }

// Programs differ in what an apostrophe means, so the word is read in three ways. The last is
// ffmpeg's, which unquotes each filter and then each of its settings.
fn names_among_settings(word: Str) -> List<Text> {
  bare_or_escaped = split_and_unescape(word, "=:,;@[]", has_quotes: false)
  quoted = word.split('\'').map(part => copy part)
  in_filters = split_and_unescape(word, ",;[]", has_quotes: true)
    .flat_map(filter => split_and_unescape(filter, "=:", has_quotes: true))
  names = bare_or_escaped + quoted + in_filters
  names + names.map(name => copy name.trim())
}

// Splits at each of the delimiters that isn't escaped or quoted, and drops the escapes and quotes.
fn split_and_unescape(text: Str, delimiters: Str, has_quotes: Bool) -> List<Text> {
  var parts = List<Text>(), part = "", is_escaped = false, is_quoted = false
  for char in text.chars {
    if is_escaped {
      part.push_char(char)
      is_escaped = false
    } else if has_quotes and char == '\'' {
      is_quoted = not is_quoted
    } else if not is_quoted and char == '\\' {
      is_escaped = true
    } else if not is_quoted and delimiters.bytes.any(byte => Char(byte) == char) {
      parts.push(replace(edit part, ""))
    } else {
      part.push_char(char)
    }
  }

  parts + [part]
}

// Returns true for a `-` or a `pipe:3` that no description explains, as in -progress pipe:3.
pub fn Reference.mentions_a_stream(self) -> Bool {
  @use is :mention and not @is_fragment and path_of(@path, "/dev/stdin") != @path
}

// Tells later.srt and out/log from 2.5 and slow, for a mention of something that isn't there.
pub fn Reference.looks_like_a_file(self) -> Bool {
  extension = @path.cut_last('.').1 else ""
  not @path.starts_with("-")
    and not @path.bytes.any(byte => separators.has(byte))
    and (@path.has('/') or extension != "")
    and @path.bytes.any(byte => byte.is_letter())
}
