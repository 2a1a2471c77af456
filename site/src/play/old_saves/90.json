{"parishes":[[90,{"moves":[{"strike":[0,false]},{"strike":[6,false]},{"strike":[11,false]},{"strike":[18,true]},{"strike":[22,true]},{"strike":[23,false]},{"strike":[29,false]},{"strike":[33,false]},"pass_years",{"strike":[2,true]},{"strike":[7,true]},{"strike":[9,false]},{"strike":[13,false]},{"strike":[14,false]},{"strike":[16,false]},{"strike":[20,false]},{"strike":[24,false]},"pass_years",{"strike":[0,false]},{"strike":[4,false]},{"strike":[5,false]},{"strike":[9,false]},{"strike":[11,false]},{"strike":[15,true]},{"strike":[18,false]},{"strike":[22,false]},"pass_years",{"strike":[0,false]},{"strike":[1,false]},{"strike":[5,true]},{"strike":[8,false]},{"strike":[14,false]},{"strike":[18,false]},{"strike":[21,true]},{"strike":[26,false]},"pass_years",{"strike":[0,false]},{"strike":[2,true]},{"strike":[4,false]},{"strike":[5,false]},{"strike":[7,false]},{"strike":[17,true]},{"strike":[20,false]},{"strike":[24,false]},"pass_years",{"strike":[0,false]},{"strike":[3,false]},{"strike":[7,true]},{"strike":[10,false]},{"strike":[13,true]},{"strike":[14,false]},{"strike":[16,false]},{"strike":[21,false]},"pass_years",{"strike":[0,false]},{"strike":[3,false]},{"strike":[4,false]},{"strike":[6,false]},{"strike":[7,false]},{"strike":[13,false]},{"strike":[14,false]},{"strike":[19,true]},"pass_years",{"strike":[0,false]},{"strike":[1,false]},{"strike":[3,false]},{"strike":[5,true]},{"strike":[6,false]},{"strike":[7,false]},{"strike":[8,false]},{"strike":[9,false]},"pass_years"],"best":16}]]}
