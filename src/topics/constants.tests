// Which of the scripts' values are constants.
import ../reader { mutes, runs_of }

test "a list that's changed under another name isn't a constant" {
  change =
    each("def add(xs): xs.append('brb')\nadd(LIVE)", "desk.scenes = LIVE\ndesk.scenes.append(x)")
  expect mutes("if e['name'] in LIVE: emit('mic')", "LIVE = ['live']\n{change}") == "1"
  expect mutes("if e['name'] in LIVE: emit('mic')", "LIVE = ['live']\nprint(LIVE)") == "0"
}

test "an Enum's members can be events and contents" {
  enums = """
    class Ev(Enum): X = auto(); Y = 'mic'
    class Name(str, Enum): BRB = 'brb'
    on(Ev.X, lambda which: which == Ev.Y and emit(Ev.Y.value))
    """

  expect mutes("emit(Ev.X, Ev.X); emit(Ev.X, Ev.Y)", enums) == "1"
  expect mutes("if e['name'] != Name.BRB: emit('mic')", enums) == "0"
}

test "a dataclass's default isn't a constant" {
  config = "@dataclass\nclass Config:\n  scene: str = 'live'\nconfig = Config('brb')"
  expect mutes("if e['name'] == config.scene: emit('mic')", config) == "1"
}

test "a list isn't a constant if it's changed by way of a call, a dictionary or +=" {
  change = each(
    "def scenes(): return LIVE\nscenes().append('brb')",
    "show = \{'scenes': LIVE}\nshow['scenes'].append('brb')",
    "def add(xs): xs += ['brb']\nadd(LIVE)",
  )
  expect mutes("if e['name'] in LIVE: emit('mic')", "LIVE = ['live']\n{change}") == "1"
}

test "an attribute isn't a constant if setattr or a subclass may replace it" {
  screen = """
    class Screen:
      scene = 'live'
      def show(self, name): name == self.scene and emit('mic')
    """

  change = each("class Break(Screen): scene = 'brb'", "setattr(Screen, key, value)")
  expect mutes("screens[0].show(e['name'])", "{screen}\n{change}") == "1"
}

test "another function's global doesn't hide a variable of the same name" {
  body = "name = e['name']\nif name == 'live': go_live()"
  expect runs_of("handle", body, "def rename(to): global name; name = to") == "0"
}

test "an Enum's member is itself" {
  scenes = "class Scene(Enum): BRB = 1\non('x', lambda s: s is not Scene.BRB and emit('mic'))"
  expect mutes("emit('x', Scene.BRB)", scenes) == "0"
}
