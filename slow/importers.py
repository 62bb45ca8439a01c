#!/usr/bin/env python3
"""Releases the programs in importers/, each as a project of its own that has added the package.

A release proves the package's claims again, for the program's types and with just the code that it
calls, so it can fail where the package's own proofs pass. Arguments pick tests by name, as in
`slow/importers.py -k claim`.

Each program begins by saying which failure it guards against. Those in claims/, and every_call,
are released once for each kind of value in values/.

The programs' names end in .in, so that stet doesn't take them for modules of the package.
"""
import re
import shutil
import subprocess
import tempfile
import unittest
from pathlib import Path

PACKAGE = Path(__file__).resolve().parent.parent
PROGRAMS = PACKAGE / "slow" / "importers"


def run(folder, *command, status=0):
    done = subprocess.run(
        command, cwd=folder, stdout=subprocess.PIPE, stderr=subprocess.STDOUT, text=True
    )
    assert done.returncode == status, f"{command} exited with {done.returncode}:\n{done.stdout}"
    return done.stdout


def source(name):
    return (PROGRAMS / f"{name}.stet.in").read_text()


def names(folder):
    return sorted(path.name.split(".")[0] for path in (PROGRAMS / folder).glob("*.stet.in"))


class Importers(unittest.TestCase):
    @classmethod
    def setUpClass(cls):
        # Adding the package is slow, so each project starts as a copy of this one.
        cls.empty = Path(cls.enterClassContext(tempfile.TemporaryDirectory()))
        shutil.copy(PACKAGE / "package.stet", cls.empty)
        (cls.empty / "src").mkdir()
        run(cls.empty, "stet", "add", PACKAGE, "local/lineage")

    def project(self, text, values=None):
        folder = Path(self.enterContext(tempfile.TemporaryDirectory())) / "importer"
        shutil.copytree(self.empty, folder)
        (folder / "src" / "main.stet").write_text(text)
        if values:
            (folder / "src" / "values.stet").write_text(source(f"values/{values}"))
        return folder

    def releases(self, text, values=None, prints=()):
        folder = self.project(text, values)
        run(folder, "stet", "release")
        self.assertEqual(run(folder, "out/main").splitlines(), list(prints))

    def test_readme_examples_run_as_shown(self):
        readme = (PACKAGE / "README.md").read_text()
        examples = re.findall(r"```stet\n(.*?)```\n```text\n(.*?)```", readme, re.S)
        self.assertEqual(len(examples), readme.count("```stet"))
        for number, (text, printed) in enumerate(examples, 1):
            with self.subTest(example=number):
                self.releases(text, prints=printed.splitlines())

    def test_claim_about_uncalled_find(self):
        self.releases(source("claim_about_uncalled_find"))

    def test_false_claim_is_refused(self):
        true_claim = source("claim_about_uncalled_find")
        folder = self.project(true_claim.replace('find(name, "text")', 'find(name, "border")'))
        self.assertRegex(run(folder, "stet", "release", status=1), "FAILED: the claim at src/main")

    def test_claims_about_uncalled_lookups(self):
        self.releases(source("claims_about_uncalled_lookups"))

    def test_claim_about_uncalled_set(self):
        self.releases(source("claim_about_uncalled_set"))

    def test_must_terminate(self):
        self.releases(source("must_terminate"))

    def test_claims_for_each_kind_of_value(self):
        # They're separate programs, since one that builds more of the package can hide a fault.
        for values in names("values"):
            for program in names("claims"):
                with self.subTest(values=values, program=program):
                    self.releases(source(f"claims/{program}"), values)

    def test_every_call(self):
        for values in names("values"):
            with self.subTest(values=values):
                self.releases(source("every_call"), values)

    def test_function_value_only_set(self):
        self.releases(source("function_value_only_set"), prints=["damage"])

    def test_function_field_only_batched(self):
        self.releases(source("function_field_only_batched"), prints=["sword"])

    def test_function_values_are_callable(self):
        lines = ["42", "0 0 blade", "42", "22"]
        self.releases(source("function_values_are_callable"), prints=lines)

    def test_function_fields_are_callable(self):
        lines = ["blade, sword", "blade, sword", "42", "22", "42"]
        self.releases(source("function_fields_are_callable"), prints=lines)

    def test_uncopyable_value_is_given_back(self):
        lines = ["step 2: base is listed as a parent more than once", "base gift A1", "A1"]
        self.releases(source("uncopyable_value_is_given_back"), prints=lines)

    def test_data_modules_are_importable(self):
        lines = ["0 added, and there's no table named paper"]
        self.releases(source("data_modules_are_importable"), prints=lines)

    def test_library_exports_refusals(self):
        folder = self.project(source("library_exports_refusals"))
        run(folder, "stet", "release", "src/main.stet", "--lib", "python", "-o", "dist")
        [wheel] = folder.glob("dist/*.whl")
        shutil.unpack_archive(wheel, folder, "zip")
        caller = shutil.copy(PROGRAMS / "library_exports_refusals.py", folder)
        self.assertEqual(
            run(folder, "python3", caller).splitlines(),
            [
                "['base']",
                "unknown_table('paper')",
                "Report(added=['dark'], removed=[], changed=[])",
            ],
        )

    def test_library_that_passes_every_type_of_data(self):
        offered = (PACKAGE / "lineage.stet").read_text()
        types = re.findall(r"^pub (?:type|data) (\w+) ", offered, re.M)  # All but the generic ones.
        self.assertIn("Report", types)
        text = "import local/lineage\n" + "".join(
            f"\nexport fn pass_{n}(take given: lineage.{name}) -> lineage.{name} {{ given }}\n"
            for n, name in enumerate(types)
        )
        for language in ["c", "go", "js", "kotlin", "python", "rust", "swift", "wasm"]:
            with self.subTest(language=language):
                folder = self.project(text)
                name = "com.example.tables" if language == "kotlin" else "tables"
                options = ["--lib", language, "--name", name, "-o", "dist"]
                run(folder, "stet", "release", "src/main.stet", *options)

    def test_private_parts_are_out_of_reach(self):
        text = source("private_parts_are_out_of_reach")
        refusals = run(self.project(text), "stet", "check", status=1)
        for number, line in enumerate(text.splitlines(), 1):
            error = rf"src/main.stet:{number}:\d+: error:"
            if line.startswith("import local/lineage/private/"):
                self.assertRegex(refusals, f"{error} unknown-module: .* isn't public")
            if line.startswith("pub fn"):
                self.assertRegex(refusals, f"{error} private-field")


if __name__ == "__main__":
    unittest.main(verbosity=2)
