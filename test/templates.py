"""The pieces of script that several tests fill in. See `fill` in trials.py."""

# Ways to get a second name, `xs`, for the $list, and to $change it there.
ALIASES = [
    "xs = $list\n$change",
    "xs: list = $list\n$change",
    "xs, n = $list, 1\n$change",
    "if (xs := $list): $change",
    "xs = $list or []\n$change",
    "xs = [] if outside is None else $list\n$change",
    "for xs in ($list, []): $change",
    "both = [$list, []]\nxs = both[0]\n$change",
    "both = []\nboth.append($list)\nfor xs in both: $change",
    "show = {'all': $list}\nxs = show['all']\n$change",
    "show = dict(all=$list)\nxs = show.get('all')\n$change",
    "show = {'all': $list}\nfor xs in show.values(): $change",
    "def get(): return $list\nxs = get()\n$change",
    "def add(xs): $change\nadd($list)",
    "def add(xs=$list): $change\nadd()",
    "def add(*lists):\n  for xs in lists: $change\nadd($list)",
    "@bus.on('add')\ndef add(xs): $change\nbus.emit('add', $list)",
    "@bus.on('add')\ndef add(e):\n  xs = e['all']\n  $change\nbus.emit('add', {'all': $list})",
]

# The $use may be in the handler, or under helpers that never mention the bus.
CALLERS = [
    "@bus.on('go')\ndef handle():\n  $use",
    "def deep():\n  $use\ndef near(): deep()\nbus.on('go', lambda: near())",
]
