// The command: reads the scene files, and prints the flat scene or a history.
import cli
import io
import ./compose
import ./excerpt { NotAnObject }
import ./explain { NotFound }
import ./flat
import ./library { Library }
import ./output
import ./source { Mistake, Source }
import ./syntax { Definition }

// Expands nested scene templates, variants and overrides into a flat list of objects.
data Options {
  scene: Text?,  // the scene to compile, if the files have several
  command: Command,
}

type Command =
  | build(files: Files, Build)  // write the flat scene as JSON
  // tell the history of /scene/object or /scene/object.property
  | explain(question: Text, files: Files)

data Build {
  out: cli.File?,    // write to this file, and not to standard output
  only: List<Text>,  // write just this part of the scene, such as /room/aisle-3
}

type Files = List<cli.File> where it.size > 0

Options is cli.Cli { scene as "-s --scene NAME", command as "COMMAND" }
Build is cli.Cli { out as "-o --out FILE", only as "--only PATH" }

// The command line asks for something that can't be done.
data Refusal { message: Text }

// No command writes to a scene file's name.
claim before io.save_or_print(out, _) {
  if out is some(path) { not path.display().ends_with(".scene") }
}

claim never uses files except [files.read, io.save_or_print]

fn load(files: Files) -> Library {
  library.load(files.map(file => Source { name: file.text(), text: io.read_text(file.path()) }))
}

fn choose_scene(definitions: Library, wanted: Text?) -> read Definition {
  scenes = definitions.scenes
  if scenes.is_empty() { fail Refusal { message: "these files have no scene" } }
  names = scenes.keys().join(", ")
  if wanted is some(name) {
    return scenes.get(name)
      else fail Refusal { message: "there's no scene `{name}`, only: {names}" }
  }

  if scenes.size > 1 {
    fail Refusal { message: "choose a scene with --scene: {names}" }
  }

  scenes.value_at(0)
}

fn check_may_replace(out: Path, inputs: Files) {
  // In `build -o *.scene`, the first scene file is the output, and not an input.
  name = out.display()
  if name.ends_with(".scene") {
    fail Refusal { message: "--out can't name a scene file: {name}" }
  }

  if inputs.any(file => io.is_same_file(file.path(), out)) {
    fail Refusal { message: "--out names one of the input files" }
  }
}

fn build(files: Files, scene_name: Text?, only: [Text], out: Path?) {
  // Nothing is written unless the whole scene is valid, and then it's the one that rules.stet is
  // about.
  claim before io.save_or_print(_, _) { flat.flatten returned _ }
  claim before flat.flatten(given) {
    last compose.compose returned stage and identical(stage, given)
  }

  // Without `--only` all of it is written, and with it, the excerpt that was asked for.
  claim before output.write(_, given, _) {
    if only.is_empty() {
      last flat.flatten returned written and identical(written, given)
    } else {
      last excerpt.cut returned written and identical(written, given)
    }
  }

  claim before excerpt.cut(given_stage, given, paths) {
    last compose.compose returned stage
      and identical(stage, given_stage)
      and last flat.flatten returned flattened
      and identical(flattened, given)
      and paths == only
  }

  // There's no other way to print.
  claim never uses Stdout except [io.save_or_print]

  if out is some(path) { check_may_replace(path, files) }
  definitions = load(files)
  scene = choose_scene(definitions, scene_name)
  stage = compose.compose(definitions, scene)
  whole = flat.flatten(stage)
  flat_scene = if only.is_empty() { whole } else { excerpt.cut(stage, whole, only) }
  io.save_or_print(out, add => output.write(scene.name, flat_scene, text => add(text)))
}

fn print_history(files: Files, scene_name: Text?, question: Str) {
  definitions = load(files)
  stage = compose.compose(definitions, choose_scene(definitions, scene_name))
  history = explain.explain(stage, flat.flatten(stage), question)
  io.with_stdout(add => add(history))
}

fn run(options: Options) {
  match options.command {
    :build(files, settings) => build(files, options.scene, settings.only, settings.out?.path())
    :explain(question, files) => print_history(files, options.scene, question)
  }
}

fn report(exit_code: u8, message: Str) -> u8 {
  io.print_error(message)
  exit_code
}

fn main() -> u8 {
  options = cli.read<Options>("flatten") catch e { return cli.report(e) }
  run(options) catch failure {
    return match failure {
      Mistake(mistake) => report(1, mistake.report())
      Refusal(refusal) => report(2, "flatten: {refusal.message}")
      NotFound(missing) => report(2, "flatten: {missing.message}")
      NotAnObject(wrong) => report(2, "flatten: --only {wrong.message}")
      io.Error(e) => report(2, "flatten: {e.unquoted()}")
    }
  }

  0
}
