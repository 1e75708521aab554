"""One tab on the built page, with storage of its own."""
import json


class Tab:
    def __init__(self, browser, song=1, scripts=()):
        """Opens the song afresh. The scripts run before the page does."""
        self.browser = browser
        self.context = browser.call("Target.createBrowserContext")["browserContextId"]
        made = browser.call("Target.createTarget", url="about:blank", browserContextId=self.context)
        attached = browser.call("Target.attachToTarget", targetId=made["targetId"], flatten=True)
        self.session = attached["sessionId"]
        self.call("Page.enable")
        for source in [saving("icicle-choir", {"last_song": song}), *scripts]:
            self.call("Page.addScriptToEvaluateOnNewDocument", source=source)
        self.call("Page.navigate", url=browser.address)

    def __enter__(self):
        return self

    def __exit__(self, *_):
        self.browser.call("Target.disposeBrowserContext", browserContextId=self.context)

    def call(self, method, **params):
        return self.browser.call(method, self.session, **params)

    def run(self, function, *arguments):
        """Calls a function of one of the scripts, and waits for its result."""
        source = f"{function}(...{json.dumps(arguments)})"
        options = {"awaitPromise": True, "returnByValue": True}
        reply = self.call("Runtime.evaluate", expression=source, **options)
        return reply["result"].get("value")

    def resize(self, width, height, has_touch=False):
        """With a mouse, a scroll bar takes some of the width."""
        size = {"width": width, "height": height, "deviceScaleFactor": 1}
        self.call("Emulation.setDeviceMetricsOverride", mobile=has_touch, **size)
        self.call("Emulation.setTouchEmulationEnabled", enabled=has_touch)

    def set_theme(self, forced):
        """That's "light", "dark" or None. Nothing moves, so the page can be measured at once."""
        media = {"prefers-reduced-motion": "reduce"}
        if forced:
            media |= {"forced-colors": "active", "prefers-color-scheme": forced}
        features = [{"name": name, "value": value} for name, value in media.items()]
        self.call("Emulation.setEmulatedMedia", features=features)


def saving(key, value):
    """A script that puts this in the page's storage."""
    return f"localStorage.setItem({json.dumps(key)}, {json.dumps(json.dumps(value))})"
