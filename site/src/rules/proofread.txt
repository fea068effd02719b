toddler fiddle story: ae070d0d65bb
toddler seeds story: 04e391ec6fa7
toddler letters story: 0eb60f50e427
toddler photograph story: 404cf226a747
toddler recipes story: 9b0f6a200b4c
toddler atlas story: e9e6f28cdf08
toddler telescope story: a2f1720890dc
toddler shell story: 3a8cf6d4b44e
toddler radio story: 12669bbfa657
toddler toolbox story: b0fcd9b62f34
toddler clock story: 0d93206c08d7
toddler paints story: 57562a1c6c6a
toddler tales story: ecec030af8fd
toddler matches story: dbfed4d3feb2
little fiddle story: 404e15f911f2
little fiddle echo: 7d6c5f904a19
little seeds story: 4d1ef83d4fbc
little seeds echo: 3a1620a2f2b5
little letters story: c601ddd852d5
little letters echo: 3cc44feb221e
little photograph story: b58529b0f492
little photograph echo: 66d32dcfaf85
little recipes story: 58c727afbe73
little recipes echo: 461e2b7aabcd
little atlas story: 2572fec9aae2
little atlas echo: aed27697518c
little telescope story: 3205b8177284
little telescope echo: b448b544b037
little shell story: 9d11191ac484
little shell echo: ff220f7668d5
little radio story: e3e95dc788c0
little radio echo: 3e5fb09e38e8
little toolbox story: debb06736bbf
little toolbox echo: 59b004ea93bb
little clock story: b19a97bbc859
little clock echo: c983d79a9c46
little paints story: 9245a10c105a
little paints echo: 50aa3e7b25bd
little tales story: 52061fa8ae7a
little tales echo: 9b7f9bcef9c1
little matches story: f6f2b501f4eb
little matches echo: 34eae123e14d
middle fiddle story: d7ab681b48fc
middle fiddle echo: 8ab21650beb8
middle seeds story: 036e5155b99f
middle seeds echo: 2622c911f62e
middle letters story: d88d0285e56e
middle letters echo: a680664eb013
middle photograph story: 4ea361c448bf
middle photograph echo: 2ad45ea05ff2
middle recipes story: d5fdcb3d5413
middle recipes echo: b55654583a46
middle atlas story: e79d382fdf9d
middle atlas echo: f9ed69befc56
middle telescope story: 0bd1c69aa8a6
middle telescope echo: 138597b6ae87
middle shell story: 9e7da3e4af75
middle shell echo: 2d53ee4e3bb4
middle radio story: 5f1ad53e985c
middle radio echo: fbb72efb8cde
middle toolbox story: d3994b9786b4
middle toolbox echo: f8083f9224f9
middle clock story: 237db878ac3b
middle clock echo: a8231ba20f62
middle paints story: 1f3c19c10255
middle paints echo: 85f3a6d4ee8c
middle tales story: 45a18a025037
middle tales echo: 4f3070b1c114
middle matches story: 6df6c9ac55e5
middle matches echo: 80720ae50a21
teen fiddle story: 7cde89b4853c
teen fiddle echo: e9127483293a
teen seeds story: 11669cdd764f
teen seeds echo: 77d88e8b87dc
teen letters story: f74f2b33341c
teen letters echo: fce7fb84fad9
teen photograph story: 0210af4cc227
teen photograph echo: 55d477cf42e2
teen recipes story: 99981b53d401
teen recipes echo: e1abc3df5590
teen atlas story: 9985aff39888
teen atlas echo: 3b7df2d79fb5
teen telescope story: 3cb0bcd087a3
teen telescope echo: ed4e8afc2c71
teen shell story: 083d30f18fcd
teen shell echo: ecb611c9440e
teen radio story: f1fe9458d973
teen radio echo: 479034793917
teen toolbox story: 1400e5d10830
teen toolbox echo: e1fb531ddac7
teen clock story: 2484819164cb
teen clock echo: c552e5521e9e
teen paints story: 9672cdbd31f3
teen paints echo: ba3738b15974
teen tales story: a8b335ec58d2
teen tales echo: d37573efab33
teen matches story: 096ddec858c0
teen matches echo: 3d7ec5795a2c
wolf_in_slippers sequel: 57c880143d98
ninety_miles sequel: a7478cb92212
birthday_candles sequel: 53c8eeac84a4
next_spring sequel: 9ade7e335af7
great_bear sequel: 3dde541854c5
pigeons sequel: f0b07306e0a0
her_name sequel: e13f4f865a4b
backs_of_the_cards sequel: 2864d945722e
twelfth_letter sequel: 993d7f7d746a
still_life sequel: 2b0c63c7c2d3
june_comes sequel: da15f74c07c4
claws sequel: d4163a699fe4
gale_warning sequel: 47b04d5f546b
scorch_mark sequel: 61575a743174
where_she_went sequel: faeab06b504f
nothing_underneath sequel: 16c1821a734f
thumbelina sequel: 6c1d610f38c0
same_fiddle sequel: fcf3d411f71e
mended_again sequel: f02c6258db27
postmarks sequel: 152114431859
art_school sequel: 8e052affff00
kitchen_band sequel: 2aae81f2b16b
playing_along sequel: 928f8e600d06
foghorn sequel: 47e5699d94da
field_notes sequel: db200a7c8a31
own_soup sequel: 98d437657109
small_worlds sequel: b3851d58fc78
pins sequel: a826ffbe9b4a
sand sequel: ee9232395459
longitude sequel: 1c9b9703425d
escapement sequel: f20ace74f0e9
steamboat sequel: 7689bdd9f885
new_bridge sequel: c24818dde5ab
own_country sequel: af64ae7853d4
shadow_play sequel: eaba9afe4b58
the_bargain sequel: 112e266c590a
same_clock sequel: a6784be1b77b
sunday_waltz sequel: aa6f64152620
quiet year too_high: 327a944b2bae
quiet year nothing_wanted: 3a253b36594e
