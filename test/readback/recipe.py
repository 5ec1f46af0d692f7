"""Reads the recipe out of a report, and runs its lines just as they're printed."""
import ast
import re
import textwrap

from .ranges import fits
from .stairs import N, as_stairs


def arithmetic(formula):
    """A formula's multiplications and sums, in the order that they're worked out."""
    if not isinstance(formula, ast.BinOp) or not isinstance(formula.op, (ast.Add, ast.Mult)):
        return []
    return arithmetic(formula.left) + arithmetic(formula.right) + [compile(ast.Expression(formula), "part", "eval")]


class PrintedRecipe:
    def __init__(self, text, word, is_signed_product):
        self.word, self.is_signed_product = word, is_signed_product
        self.letter = "i" if is_signed_product else "u"

        body = re.search(rf"def scale\(x: {word}\) -> {word}:\n(.*?return [^\n]*)", text, re.S)[1]
        self.types = dict(re.findall(r"(\w+): ([iu]\d+) =", body), result=word)
        for name in self.types.keys() - {"result"}:
            assert self.types[name][0] == ("u" if name == "rest" else self.letter)
        source = re.sub(r": [iu]\d+ =", " =", textwrap.dedent(body)).replace("return", "result =")
        self.code = compile(source, "recipe", "exec")
        self.lines = source.splitlines()
        bits = int(word[1:])
        self.product, self.product_type = ("t", self.types.get("t"))
        if "high" in self.types:
            self.product, self.product_type = f"high * 2^{bits} + low % 2^{bits}", f"{self.letter}{3 * bits}"

        # For each variable, the type at which its line is worked out, and the line's parts.
        self.parts = {}
        for line in ast.parse(source).body:
            if isinstance(line, ast.Assign):
                names = [node.id for node in ast.walk(line) if isinstance(node, ast.Name)]
                width = max(int(self.types.get(name, word)[1:]) for name in names)
                self.parts[names[0]] = f"{self.types[names[0]][0]}{width}", arithmetic(line.value)

    def run(self, x):
        """Returns the recipe's variables, and each value that doesn't fit, as (line's variable, value, type)."""
        types, parts, overflows = self.types, self.parts, []

        class Variables(dict):
            def __setitem__(self, name, value):
                line_type, formulas = parts[name]
                values = [(eval(formula, {}, self), line_type) for formula in formulas] + [(value, types[name])]
                overflows.extend((name, *each) for each in values if not fits(*each))
                super().__setitem__(name, value)

        variables = Variables(x=x)
        exec(self.code, {}, variables)
        return variables, overflows

    def value(self, formula, x):
        return eval(formula.replace("^", "**"), {}, self.run(x)[0])

    def unrounded_y(self, x):
        y, _ = self.stairs("-" if x < 0 else "")
        return y.total(abs(x), abs(x))

    def stairs(self, sign):
        """Runs the recipe on all the inputs of one sign. Returns y and the tie threshold."""
        *lines, ending = self.lines
        takes_magnitude = self.word[0] == "i" and not self.is_signed_product
        assert ending == ("result = -y if x < 0 else y" if takes_magnitude else "result = y")
        tie_step = re.fullmatch(r"if rest < (\w+): y -= y & 1", lines[-1])
        variables = {"x": None, "abs": lambda _: N} if takes_magnitude else {"x": -N if sign else N}
        for line in lines[:-1] if tie_step else lines:
            name, formula = line.split(" = ")
            value = eval(formula.replace("x < 0", str(sign == "-")), variables)
            variables[name] = as_stairs(value) if isinstance(value, int) else value
        if tie_step:
            assert variables["rest"] == variables["y"].shifted_out()
            assert int(tie_step[1], 0) < variables["rest"].modulus <= 2 ** int(self.types["rest"][1:])
        return variables["y"], int(tie_step[1], 0) if tie_step else 0
