from stream import bus, obs


@bus.on("button.brb")
def take_a_break(event):
    bus.emit("scene.changed", scene="brb")
    bus.emit("mic.mute")


@bus.on("scene.changed")
def mute_for_break(event):
    if event["scene"] == "brb":
        bus.emit("mic.mute")


@bus.on("scene.changed")
def greet_chat(event):
    if event["scene"] != "live":
        return
    bus.emit("chat.say", text="We're back!")


@bus.on("mic.mute")
def mute(event):
    obs.mute("Mic")
    bus.emit("light.red")
