// Reads the scene language, which README.md describes.
import json
import scan
import ./clues { Patterns }
import ./pattern { Part, Pattern }
import ./pose
import ./row { Count, Row, max_count }
import ./source { Location, Mistake, Source, max_nesting }
import ./syntax {
  Assignment, Block, Child, Definition, DefinitionKind, Edits, Ends, Name, PatternEdit, Removal,
  Removals, Selection, Settings, Subpath, Target, Variant,
}
import ./value { Value }

const name_bytes = ascii_set_where(c => c is 'a'..='z' | 'A'..='Z' | '0'..='9' | '_' | '-')
const word_bytes = ascii_set_where(c => name_bytes.has(c) or c is '.' | '/' | '+' | '*')
const string_stops = ascii_set("\"\\\n")

type Parser { file: Str, input: scan.Scanner, lines: scan.LineIndex }

// A block that's still being read.
data Draft {
  children: List<Child> = [],
  removals: List<Removal> = [],
  selections: Map<Target, Selection> = Map(),
  assignments: Settings = Map(),
  patterns: List<PatternEdit> = [],
}

pub fn parse(file: Source) -> List<Definition> fails Mistake {
  text = file.text.trim_prefix("\u{feff}")
  var parser = Parser {
    file: file.name,
    input: scan.new(text, scan.Comments { line: "#" }),
    lines: scan.LineIndex.new(text),
  }

  var definitions = List<Definition>()
  while parser.input.skip_to_token() is not none {
    definition = parser.definition() catch TooDeep(_) {
      fail parser.mistake("this is nested more than {max_nesting} deep")
    }

    definitions.push(definition)
  }

  definitions
}

// Returns where the next token is.
fn Parser.location(edit self) -> Location {
  _ = @input.skip_to_token()
  Location { file: @file, line: @lines.line_at(@input.offset()) }
}

fn Parser.mistake(edit self, message: Str) -> Mistake { Mistake { location: @location(), message } }

// Reports that the next token isn't what the grammar calls for.
fn Parser.expected(edit self, wanted: Str) -> Mistake {
  location = @location()
  word = @input.eat_while(word_bytes)
  found = if not word.is_empty() {
    "`{word}`"
  } else if @input.peek() is some(character) {
    "`{character}`"
  } else {
    "the end of the file"
  }

  Mistake { location, message: "expected {wanted}, but found {found}" }
}

fn Parser.keyword(edit self, keyword: Str) -> Bool { @input.eat_keyword(keyword, word_bytes) }

fn Parser.expect_keyword(edit self, keyword: Str) {
  if not @keyword(keyword) { fail @expected("`{keyword}`") }
}

fn Parser.symbol(edit self, symbol: Str) {
  if not @input.eat_token(symbol) { fail @expected("`{symbol}`") }
}

// Consumes the next word if `read` can make something of it.
fn Parser.word<T>(edit self, wanted: Str, read: fn(Str) -> T?) -> T {
  var ahead = copy @input
  meaning = read(ahead.eat_word(word_bytes)) else fail @expected(wanted)
  _ = @input.eat_word(word_bytes)
  meaning
}

fn Parser.name(edit self) -> Name {
  @word("a name", word => if is_name(word) { Text(word) } else { none })
}

fn is_name(word: Str) -> Bool {
  not word.is_empty() and word.bytes.all(c => name_bytes.has(c))
}

fn read_subpath(word: Str) -> Subpath? {
  if word == "." { return "" }
  if word.split('/').all(name => is_name(name)) { "/{word}" } else { none }
}

// Reads `bin/lid.color`, or just `color` for the block's own object.
fn read_target(word: Str) -> Target? {
  (path, some(name)) = word.cut('.') else {
    return if is_name(word) { Target { object: "", name: word } } else { none }
  }

  if is_name(name) { Target { object: try read_subpath(path), name } } else { none }
}

fn read_part(word: Str) -> Part? {
  if word == "**" { return :any_names }
  if word.strip_suffix("*") is some(prefix) {
    return if prefix.is_empty() or is_name(prefix) { :prefix(prefix) } else { none }
  }

  if is_name(word) { :name(word) } else { none }
}

fn read_pattern(word: Str) -> Pattern? {
  var parts = List<Part>()
  for part in word.split('/') { parts.push(try read_part(part)) }
  Pattern { parts }
}

// What a setting or a selection is aimed at.
type Aim = plain(Target) | pattern(Pattern, name: Text)

fn read_aim(word: Str) -> Aim? {
  if not word.has('*') { return :plain(try read_target(word)) }
  (path, some(name)) = word.cut('.') else return none
  if is_name(name) { :pattern(try read_pattern(path), name) } else { none }
}

type Removed = plain(Subpath) | pattern(Pattern)

fn read_removed(word: Str) -> Removed? {
  if word.has('*') { return :pattern(try read_pattern(word)) }
  if word == "." { none } else { :plain(try read_subpath(word)) }
}

fn Parser.definition(edit self) -> Definition {
  location = @location()
  kind = @word("`template` or `scene`", word => DefinitionKind.from_name(word))
  name = @name()
  var body = Draft {}, variants = Map<Text, Variant>()
  opening = @open()
  while @has_more(opening) {
    if kind is :template and not @is_at_assignment() and @keyword("variant") {
      @variant(edit variants)
    } else {
      @statement(edit body, is_in_use: false)
    }
  }

  refuse_own_selection(body.selections)
  Definition { kind, name, body: finished(body), variants, location }
}

fn Parser.variant(edit self, edit variants: Map<Text, Variant>) {
  location = @location()
  name = @name()
  if variants.get(name) is some(first) {
    fail Mistake { location, message: "variant `{name}` is already declared at {first.location}" }
  }

  @expect_keyword("default")
  default = @name()
  var choices = Map<Text, Block>()
  opening = @open()
  while @has_more(opening) {
    choice_location = @location()
    choice = @name()
    if @starts_statement(choice) {
      message = "`{choice}` is among the choices of `{name}`, "
        + "but a statement belongs inside a choice or outside the variant"
      fail Mistake { location: choice_location, message }
    }

    if choices.has(choice) {
      fail Mistake {
        location: choice_location,
        message: "`{name}` already has a choice `{choice}`",
      }
    }

    choices[choice] = @optional_block()
    refuse_own_selection(choices[choice].edits.selections)
  }

  if not choices.has(default) {
    fail Mistake { location, message: "the default `{default}` isn't one of the choices" }
  }

  variants[name] = Variant { default, choices, location }
}

// Whether the word that was just read among a variant's choices starts a statement. Settings and
// selections needn't be looked for, since their `=` can't be read as a choice.
fn Parser.starts_statement(edit self, word: Str) -> Bool {
  word is "object" | "use" | "joint" | "remove" | "variant"
    and @input.skip_to_token() is not some('{' | ';' | '}')
}

// A copy's choices are settled before any of its template's statements take effect.
fn refuse_own_selection(selections: Map<Target, Selection>) {
  for target, selection in selections {
    if target.object.is_empty() {
      message = "`{target.name}` can only be selected where its template is used"
      fail Mistake { location: selection.location, message }
    }
  }
}

// Consumes an opening brace, and returns where it was.
fn Parser.open(edit self) -> Location {
  opening = @location()
  @symbol("\{")
  opening
}

// Moves to the next item between braces. If there isn't one, it consumes the closing brace.
fn Parser.has_more(edit self, opening: Location) -> Bool {
  while @input.eat_token(";") {}
  if @input.is_at_end() {
    fail Mistake { location: opening, message: "this `\{` isn't closed" }
  }

  not @input.eat_token("}")
}

fn Parser.block(edit self, is_in_use: Bool) -> Block {
  max_depth max_nesting

  var block = Draft {}
  opening = @open()
  while @has_more(opening) { @statement(edit block, is_in_use) }
  finished(block)
}

fn finished(take block: Draft) -> Block {
  Draft { children, removals, selections, assignments, patterns } = take block
  edits = Edits {
    removals: Removals.of(removals),
    selections,
    assignments,
    patterns: Patterns.of(patterns),
  }

  Block { children, edits }
}

// `is_in_use` is true just for the block of a `use` itself, where every setting is an override.
fn Parser.optional_block(edit self, is_in_use: Bool = false) -> Block {
  if @input.skip_to_token() == '{' { @block(is_in_use) } else { Block {} }
}

// Reads the block of the child `name`, from just after its last token. If it has none, a statement
// on the same line would look like the child's own, but would change the enclosing object.
fn Parser.child_block(edit self, name: Str, is_in_use: Bool = false) -> Block {
  end = @input.offset()
  if @input.skip_to_token() is some(next)
      and next is not '{' | ';' | '}'
      and not @input.text_since(end).has('\n') {
    fail @expected("`;`, a new line or a block in braces for `{name}`")
  }

  @optional_block(is_in_use)
}

// No word is reserved: whatever comes before an `=` is a property.
fn Parser.is_at_assignment(self) -> Bool {
  var ahead = copy @input
  not ahead.eat_word(word_bytes).is_empty() and ahead.eat_token("=")
}

fn Parser.statement(edit self, edit block: Draft, is_in_use: Bool) {
  location = @location()
  if @is_at_assignment() {
    @assignment(edit block, location, is_in_use, says_add: false)
  } else if @keyword("add") {
    @assignment(edit block, location, is_in_use, says_add: true)
  } else if @keyword("object") {
    name = @name()
    block.children.push(Child { kind: :object, name, body: @child_block(name), location })
  } else if @keyword("use") {
    @use(edit block, location)
  } else if @keyword("joint") {
    block.children.push(@joint(location))
  } else if @keyword("remove") {
    @removal(edit block, location)
  } else if @keyword("select") {
    @selection(edit block, location)
  } else if @keyword("variant") {
    fail Mistake { location, message: "a variant has to be directly inside a template" }
  } else {
    fail @expected("`object`, `use`, `joint`, `remove`, `select`, `add`, or a property and `=`")
  }
}

fn Parser.use(edit self, edit block: Draft, location: Location) {
  template = @name()
  @expect_keyword("as")
  name = @name()
  row = @optional_row()
  use = Child {
    kind: :use(template),
    name,
    body: @child_block(name, is_in_use: true),
    location,
    row,
  }

  if row is some(layout) { layout.check_fits(use) }
  block.children.push(use)
}

// A `count` that's followed by `=` is a setting. Without a row, this consumes nothing, not even the
// end of a line, which `child_block` looks for.
fn Parser.optional_row(edit self) -> Row? {
  var ahead = copy @input
  if @is_at_assignment() or not ahead.eat_keyword("count", word_bytes) { return none }
  @expect_keyword("count")
  count = @word("a count from 1 to {max_count}", word => Count.of(try word.parse_digits(10)))
  @expect_keyword("step")
  location = @location()
  step = pose.as_vector(@value())
    else fail Mistake { location, message: "`step` has to be a list of three numbers" }
  Row { count, step }
}

fn Parser.assignment(
  edit self,
  edit block: Draft,
  location: Location,
  is_in_use: Bool,
  says_add: Bool,
) {
  match take @word("a property, such as `mass` or `bin/lid.mass`", read_aim) {
    :plain(target) => {
      if block.assignments.get(target) is some(first) {
        fail Mistake { location, message: "this block already sets that at {first.location}" }
      }

      is_override = is_in_use or not target.object.is_empty()
      assignment = @assigned(target.name, location, may_create: says_add or not is_override)
      block.assignments[target] = assignment
    }
    :pattern(pattern, name) => {
      assignment = @assigned(name, location, may_create: says_add)
      block.patterns.push(PatternEdit { pattern, action: :set(name, assignment), location })
    }
  }
}

// Reads the rest of a setting of the property `name`, from its `=`.
fn Parser.assigned(
  edit self,
  name: Str,
  location: Location,
  may_create: Bool,
) -> Frozen<Assignment> {
  @symbol("=")
  new_value = @value()
  if pose.is_pose_property(name) and pose.as_vector(new_value) is none {
    fail Mistake { location, message: "`{name}` has to be a list of three numbers" }
  }

  Frozen.of(Assignment { new_value, may_create, location })
}

fn Parser.joint(edit self, location: Location) -> Child {
  name = @name()
  from = @joint_end("from")
  to = @joint_end("to")
  if from == to {
    fail Mistake { location, message: "joint `{name}` connects a part to itself" }
  }

  body = @child_block(name)
  if body.children.first() is some(child) {
    fail Mistake { location: child.location, message: "a joint can't have children" }
  }

  Child { kind: :joint(Ends { from, to }), name, body, location }
}

fn Parser.joint_end(edit self, keyword: Str) -> Subpath {
  @expect_keyword(keyword)
  @word("the path of a part inside this block, or `.`", read_subpath)
}

fn Parser.removal(edit self, edit block: Draft, location: Location) {
  match take @word("the path of a child", read_removed) {
    :plain(object) => block.removals.push(Removal { object, location })
    :pattern(pattern) => block.patterns.push(PatternEdit { pattern, action: :remove, location })
  }
}

fn Parser.selection(edit self, edit block: Draft, location: Location) {
  match take @word("a variant, such as `size` or `shelf/bin.size`", read_aim) {
    :plain(target) => {
      if block.selections.get(target) is some(first) {
        fail Mistake { location, message: "this block already selects that at {first.location}" }
      }

      block.selections[target] = Selection { choice: @chosen(), location }
    }
    :pattern(pattern, name) =>
      block.patterns.push(PatternEdit { pattern, action: :select(name, @chosen()), location })
  }
}

// Reads the rest of a selection, from its `=`.
fn Parser.chosen(edit self) -> Name {
  @symbol("=")
  @name()
}

fn Parser.value(edit self) -> Value {
  if @keyword("true") { return :flag(true) }
  if @keyword("false") { return :flag(false) }
  if @input.skip_to_token() == '"' { return :text(@string()) }
  if @input.skip_to_token() == '[' { return :list(@list()) }
  @word("a number, a quoted string, true, false or a list", value.number)
}

fn Parser.list(edit self) -> List<Value> {
  max_depth max_nesting

  @symbol("[")
  var items = List<Value>()
  while not @input.eat_token("]") {
    items.push(@value())
    if not @input.eat_token(",") and @input.skip_to_token() != ']' { fail @expected("`,` or `]`") }
  }

  items
}

fn Parser.string(edit self) -> Text {
  location = @location()
  start = @input.offset()
  @symbol("\"")
  loop {
    _ = @input.eat_until_one_of(string_stops)
    if not @input.eat("\\") { break }
    _ = @input.next()
  }

  if not @input.eat("\"") {
    fail Mistake { location, message: "this string isn't closed" }
  }

  json.unquote(@input.text_since(start))
    else fail Mistake { location, message: "this string has a bad escape or a control character" }
}
