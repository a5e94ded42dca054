#!/usr/bin/env python3
"""Checks that README.md shows the example's files, and just what the built program makes of them."""
import os, pathlib, re, subprocess

top = pathlib.Path(__file__).resolve().parent.parent
example = (top / "README.md").read_text("utf-8").split("\n## ")[1]
inputs = [top / "example" / name for name in ["rulebook.txt", "moves.txt"]]
result = subprocess.run([os.environ["PROGRAM"], *inputs, "revised.txt"], capture_output=True, encoding="utf-8")
assert result.returncode == 1

texts = [path.read_text("utf-8") for path in inputs + [pathlib.Path("revised.txt")]]
assert re.findall(r"```text\n(.*?)```", example, flags=re.S) == texts

rows = [[cell.strip() for cell in row.split("|")] for row in re.findall(r"^\|( .*)\|$", example, flags=re.M)]
assert rows == [row.split("\t") for row in result.stdout.splitlines()]
assert f"    {result.stderr}" in example
