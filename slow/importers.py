#!/usr/bin/env python3
"""Releases the programs in importers/, each as a project of its own that has added the package.

A release proves the package's claims again, for the program's types and with just the code that it
calls, so it can fail where the package's own proofs pass. Arguments pick tests by name, as in
`slow/importers.py -k claim`.

The programs' names end in .in, so that stet doesn't take them for modules of the package.
"""
import re
import shutil
import subprocess
import tempfile
import unittest
from pathlib import Path

PACKAGE = Path(__file__).resolve().parent.parent
PROGRAMS = PACKAGE / "slow" / "importers"


def run(folder, *command, status=0):
    done = subprocess.run(
        command, cwd=folder, stdout=subprocess.PIPE, stderr=subprocess.STDOUT, text=True
    )
    assert done.returncode == status, f"{command} exited with {done.returncode}:\n{done.stdout}"
    return done.stdout


def source(name):
    return (PROGRAMS / f"{name}.stet.in").read_text()


def names(folder):
    return sorted(path.name.split(".")[0] for path in (PROGRAMS / folder).glob("*.stet.in"))


class Importers(unittest.TestCase):
    @classmethod
    def setUpClass(cls):
        # Adding the package is slow, so each project starts as a copy of this one.
        cls.empty = Path(cls.enterClassContext(tempfile.TemporaryDirectory()))
        shutil.copy(PACKAGE / "package.stet", cls.empty)
        (cls.empty / "src").mkdir()
        run(cls.empty, "stet", "add", PACKAGE, "local/lineage")

    def project(self, text, values=None):
        folder = Path(self.enterContext(tempfile.TemporaryDirectory())) / "importer"
        shutil.copytree(self.empty, folder)
        (folder / "src" / "main.stet").write_text(text)
        if values:
            (folder / "src" / "values.stet").write_text(source(f"values/{values}"))
        return folder

    def releases(self, text, values=None, prints=()):
        folder = self.project(text, values)
        run(folder, "stet", "release")
        self.assertEqual(run(folder, "out/main").splitlines(), list(prints))

    def test_claim_about_a_found_definition(self):
        self.releases(source("paint"))

    def test_false_claim_is_refused(self):
        folder = self.project(source("paint").replace('find(name, "text")', 'find(name, "border")'))
        self.assertRegex(run(folder, "stet", "release", status=1), "FAILED: the claim at src/main")

    def test_claims_about_a_detached_table(self):
        self.releases(source("detach"))

    def test_claims_about_lookups_after_each_call(self):
        # They're separate programs, since one that builds more of the package can hide a fault.
        for values in names("values"):
            for call in names("claims"):
                with self.subTest(values=values, call=call):
                    self.releases(source(f"claims/{call}"), values)

    def test_every_call(self):
        for values in names("values"):
            with self.subTest(values=values):
                self.releases(source("every_call"), values)

    def test_values_that_hold_a_function(self):
        self.releases(source("rules"), prints=["blade, sword", "blade, sword", "42", "22", "42"])

    def test_only_a_batch_of_values_that_hold_a_function(self):
        self.releases(source("rule_in_batch"), prints=["sword"])

    def test_values_that_are_functions(self):
        self.releases(source("functions"), prints=["42", "0 0 blade", "42", "22"])

    def test_only_setting_an_entry_to_a_function(self):
        self.releases(source("function_in_entry"), prints=["damage"])

    def test_giving_up_values_that_cannot_be_copied(self):
        refusal = "step 2: base is listed as a parent more than once"
        self.releases(source("vouchers"), prints=[refusal, "base gift A1", "A1"])

    def test_library_for_python(self):
        folder = self.project(source("library"))
        run(folder, "stet", "release", "src/main.stet", "--lib", "python", "-o", "dist")
        [wheel] = folder.glob("dist/*.whl")
        shutil.unpack_archive(wheel, folder, "zip")
        caller = shutil.copy(PROGRAMS / "library_caller.py", folder)
        self.assertEqual(
            run(folder, "python3", caller).splitlines(),
            [
                "['base']",
                "unknown_table('paper')",
                "Report(added=['dark'], removed=[], changed=[])",
            ],
        )

    def test_library_that_passes_every_type_of_data(self):
        offered = (PACKAGE / "lineage.stet").read_text()
        types = re.findall(r"^pub (?:type|data) (\w+) ", offered, re.M)  # All but the generic ones.
        self.assertIn("Report", types)
        text = "import local/lineage\n" + "".join(
            f"\nexport fn pass_{n}(take given: lineage.{name}) -> lineage.{name} {{ given }}\n"
            for n, name in enumerate(types)
        )
        for language in ["c", "go", "js", "kotlin", "python", "rust", "swift", "wasm"]:
            with self.subTest(language=language):
                folder = self.project(text)
                name = "com.example.tables" if language == "kotlin" else "tables"
                options = ["--lib", language, "--name", name, "-o", "dist"]
                run(folder, "stet", "release", "src/main.stet", *options)

    def test_inside_of_a_hierarchy_is_out_of_reach(self):
        refusals = run(self.project(source("intruder")), "stet", "check", status=1)
        for number, line in enumerate(source("intruder").splitlines(), 1):
            error = rf"src/main.stet:{number}:\d+: error:"
            if line.startswith("import local/lineage/private/"):
                self.assertRegex(refusals, f"{error} unknown-module: .* isn't public")
            if line.startswith("pub fn"):
                self.assertRegex(refusals, f"{error} private-field")


if __name__ == "__main__":
    unittest.main(verbosity=2)
