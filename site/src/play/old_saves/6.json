{"parishes":[[6,{"moves":[{"strike":[3,false]},{"strike":[5,false]},{"strike":[10,false]},{"strike":[16,true]},{"strike":[18,false]},{"strike":[23,false]},{"strike":[26,false]},{"strike":[29,true]},"pass_years",{"strike":[0,false]},{"strike":[1,false]},{"strike":[4,true]},{"strike":[9,true]},{"strike":[13,false]},{"strike":[14,false]},{"strike":[16,false]},{"strike":[17,false]},"pass_years",{"strike":[0,false]},{"strike":[1,false]},{"strike":[4,true]},{"strike":[7,false]},{"strike":[8,false]},{"strike":[10,false]},{"strike":[11,true]},{"strike":[15,false]},"pass_years",{"strike":[0,false]},{"strike":[1,false]},{"strike":[3,false]},{"strike":[4,false]},{"strike":[9,true]},{"strike":[10,false]},{"strike":[13,true]},{"strike":[15,false]},"pass_years",{"strike":[0,false]},{"strike":[1,false]},{"strike":[4,true]},{"strike":[8,false]},{"strike":[9,false]},{"strike":[14,false]},{"strike":[15,false]},{"strike":[17,true]},"pass_years",{"strike":[0,false]},{"strike":[1,false]},{"strike":[3,true]},{"strike":[9,false]},{"strike":[12,false]},{"strike":[13,false]},{"strike":[14,false]},{"strike":[16,true]},"pass_years",{"strike":[0,false]},{"strike":[1,false]},{"strike":[4,true]},{"strike":[5,false]},{"strike":[8,false]},{"strike":[10,true]},{"strike":[11,false]},{"strike":[13,false]},"pass_years",{"strike":[0,false]},{"strike":[1,true]},{"strike":[3,false]},{"strike":[6,false]},{"strike":[7,false]},{"strike":[8,false]},{"strike":[11,false]},{"strike":[13,true]},"pass_years"],"best":37}]]}
