// Loads the scripts that the command line names.
import cli
import io
import ./reader { Source }

// The scripts so far, by their device and inode. One that was read twice would seem to subscribe
// all of its handlers twice.
type Loaded = Map<(Int, Int), Source>

pub fn load(files: [cli.File]) -> List<Source> {
  var loaded: Loaded = Map()
  for file in files {
    if io.stat(file.path())?.kind != :folder {
      add(edit loaded, file.text(), file.path())
      continue
    }

    for entry in io.walk(file.path(), folder => not is_skipped(folder)) {
      if entry.name.ends_with(".py") and entry.stat.kind != :folder and not is_skipped(entry.name) {
        add(edit loaded, "{file.text().trim_suffix("/")}/{entry.name}", entry.path)
      }
    }
  }

  loaded.values()
}

// Hidden files and installed packages aren't the user's scripts.
fn is_skipped(path: Str) -> Bool {
  name = path.cut_last('/').1 else path
  name.starts_with(".") or name is "site-packages" | "node_modules" | "venv"
}

fn add(edit loaded: Loaded, name: Str, path: Path) {
  stat = io.stat(path) else fail io.error(path, :missing)
  if edit loaded.get((stat.device, stat.inode)) is some(source) {
    source.other_names.push(name)
    return
  }

  loaded[(stat.device, stat.inode)] = Source { name: name.trim_prefix("./"), code: io.read(path) }
}
