{"parishes":[[60,{"moves":[{"strike":[1,false]},{"strike":[11,false]},{"strike":[14,false]},{"strike":[17,true]},{"strike":[24,true]},{"strike":[34,false]},{"strike":[35,false]},{"strike":[38,false]},"pass_years",{"strike":[0,false]},{"strike":[1,false]},{"strike":[5,false]},{"strike":[6,false]},{"strike":[9,false]},{"strike":[12,true]},{"strike":[19,false]},{"strike":[21,true]},"pass_years",{"strike":[0,false]},{"strike":[1,false]},{"strike":[6,true]},{"strike":[9,true]},{"strike":[12,false]},{"strike":[14,false]},{"strike":[19,false]},{"strike":[20,false]},"pass_years",{"strike":[0,false]},{"strike":[1,false]},{"strike":[6,true]},{"strike":[7,false]},{"strike":[10,false]},{"strike":[13,true]},{"strike":[20,false]},{"strike":[21,false]},"pass_years",{"strike":[0,false]},{"strike":[1,false]},{"strike":[5,false]},{"strike":[6,false]},{"strike":[8,false]},{"strike":[16,false]},{"strike":[19,false]},{"strike":[20,false]},"pass_years",{"strike":[0,false]},{"strike":[1,false]},{"strike":[7,false]},{"strike":[9,true]},{"strike":[12,false]},{"strike":[17,true]},{"strike":[19,false]},{"strike":[20,false]},"pass_years",{"strike":[0,false]},{"strike":[5,false]},{"strike":[6,false]},{"strike":[7,false]},{"strike":[10,true]},{"strike":[11,false]},{"strike":[14,false]},{"strike":[15,true]},"pass_years",{"strike":[0,false]},{"strike":[1,false]},{"strike":[4,false]},{"strike":[7,false]},{"strike":[9,true]},{"strike":[10,true]},{"strike":[11,false]},{"strike":[13,false]},"pass_years"],"best":20}]]}
