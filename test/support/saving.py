"""What the scripts that save a leaf's picture share."""
import contextlib, tempfile
from .chromium import Browser, Tab, expect_within, serve

SAVE = "[aria-label='Save picture']"


class SavingTab(Tab):
    def __init__(self, browser, address, script, downloads):
        self.pictures = browser.download_to(downloads)
        super().__init__(browser, address, script)

    def keep_and_open(self, clock):
        self.run_until(clock)
        self.press("k")
        self.press("a")

    def can_save(self):
        return len(self.texts(f"{SAVE}:enabled")) == 1

    def answers(self):
        """How many saves have ended, with a picture or with the message that there's none."""
        return len(self.pictures()) + self.messages().count("The picture couldn't be saved.")


@contextlib.contextmanager
def open_leaf(script=""):
    """Gives a tab in a new browser, whose album is open on a leaf that's ready to save."""
    with tempfile.TemporaryDirectory(ignore_cleanup_errors=True) as folder, Browser(folder) as browser:
        tab = SavingTab(browser, serve(), script, f"{folder}/downloads")
        tab.keep_and_open("08:11")
        expect_within(30, tab.can_save, True)
        yield tab
