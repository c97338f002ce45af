:A๑uๆD}ส~fKy|Pc
ำAือ5ÿลฎ<ศ๚