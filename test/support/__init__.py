"""What the scripts in test/ share. None of it uses the program's own code.

Distances are whole tenths of a millimeter, and money is whole cents.
"""
