from stream import bus


@bus.on("scene.changed")
def update_screens(event):
    for screen in ("left", "right"):
        bus.emit("screen.show", screen=screen, scene=event["scene"])


@bus.on("screen.show")
def keep_in_sync(event):
    if event["screen"] == "left":
        bus.emit("scene.changed", scene=event["scene"])
