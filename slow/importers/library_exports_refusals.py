"""Calls the library of the same name, from the folder that its wheel is unpacked in."""
import stet_main as library

print(library.order_of("base"))
try:
    library.order_of("paper")
except library.Problem as problem:
    print(repr(problem))
print(library.add_table("dark"))
