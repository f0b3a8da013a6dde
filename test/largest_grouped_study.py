#!/usr/bin/env python3
"""Plays largest_study.py again with six groups, whose names are as long as they may be.

Each group loses its share of the dissenters, so every flag has to name all six.
"""
from largest_study import WIDEST, main

main(groups=[f"{letter} ".ljust(40, WIDEST) for letter in "ABCDEF"])
