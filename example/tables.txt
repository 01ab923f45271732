# Made-up tables, loosely after the Harmonized System.

year 2020
open 090111               # coffee
open 440710 440791 440799 # sawn wood: conifers, oak, and the rest
open 851712 851721        # mobile phones, fax machines
open 844332               # printers

year 2021
close 851721
851721 -> 844332          # Fax machines now count as printers.

year 2022
close 851712 440710 440799
open 851713 851714 440711 440719 440798
8517* -> 8517*
4407* except 44079* -> 44071*
4407other -> 4407other

year 2023
open 851721               # The fax machines' number now means smart watches.
