#!/usr/bin/env python3
"""Fails if an export has no proof in src/privacy.stet. This doesn't need the built server."""
import re
from pathlib import Path

SOURCE = Path(__file__).resolve().parent.parent / "src"

# These are about accounts, and their replies have nothing of a campaign.
ABOUT_ACCOUNTS = r"account_\w+|reset_\w+|people_(list|invite|withdraw|set_role|set_disabled)"

exports = {
    f"{file.stem}_{name}"
    for file in SOURCE.glob("*.stet")
    for name in re.findall(r"^export (?:query|mutation) (\w+)", file.read_text(), re.M)
}
proofs = set(re.findall(r"^pub fn (\w+)", (SOURCE / "privacy.stet").read_text(), re.M))
missing = sorted(name for name in exports - proofs if not re.fullmatch(ABOUT_ACCOUNTS, name))
assert exports and not missing, f"Add these to src/privacy.stet: {missing}"
