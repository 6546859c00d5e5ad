"""What the scripts that look at pictures in Chromium share. It isn't a test itself."""
import base64
import json
import os
import re
import shutil
import subprocess
import sys
from urllib.parse import unquote

CHROMIUM = shutil.which("chromium")
FLAGS = ["--headless", "--no-sandbox", "--user-data-dir=profile", "--dump-dom"]

# Chromium prints the page once it has loaded, so a script answers by replacing the page.
ANSWER = """
const answer = value => {
  document.documentElement.textContent = "answer=" + encodeURIComponent(JSON.stringify(value));
};
"""


def skip_unless_installed():
    if CHROMIUM is None:
        with open(os.environ["SKIP_FILE"], "w") as reason:
            reason.write("Chromium isn't installed")
        sys.exit()


def draw(rows, *options):
    """The built program's picture of these rows."""
    table = "".join(",".join(f'"{cell}"' for cell in row) + "\n" for row in rows)
    return subprocess.check_output([os.environ["PROGRAM"], *options], input=table, encoding="utf-8")


def hidden_image(svg):
    """An <img> of the picture, for a script to paint on a canvas."""
    return f"<img hidden src='data:image/svg+xml;base64,{base64.b64encode(svg.encode()).decode()}'>"


def ask(body, script, **constants):
    """Runs the script on a page with this body, and returns what it passes to `answer`."""
    given = "".join(f"const {name} = {json.dumps(value)};" for name, value in constants.items())
    with open("page.html", "w", encoding="utf-8") as page:
        page.write(f"<meta charset=utf-8>{body}<script>{ANSWER}{given}{script}</script>")
    printed = subprocess.run(
        [CHROMIUM, *FLAGS, "page.html"], capture_output=True, text=True, check=True, timeout=300
    ).stdout
    return json.loads(unquote(re.search(r"answer=([^<]*)", printed)[1]))
