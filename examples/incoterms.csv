term,export_clearance,pre_carriage,origin_terminal,loading,main_carriage,insurance,destination_terminal,import_clearance,on_carriage,unloading
EXW,buyer,buyer,buyer,buyer,buyer,buyer,buyer,buyer,buyer,buyer
FCA,seller,seller,buyer,buyer,buyer,buyer,buyer,buyer,buyer,buyer
FAS,seller,seller,seller,buyer,buyer,buyer,buyer,buyer,buyer,buyer
FOB,seller,seller,seller,seller,buyer,buyer,buyer,buyer,buyer,buyer
CFR,seller,seller,seller,seller,seller,buyer,buyer,buyer,buyer,buyer
CIF,seller,seller,seller,seller,seller,seller,buyer,buyer,buyer,buyer
CPT,seller,seller,seller,seller,seller,buyer,buyer,buyer,buyer,buyer
CIP,seller,seller,seller,seller,seller,seller,buyer,buyer,buyer,buyer
DAP,seller,seller,seller,seller,seller,seller,seller,buyer,seller,buyer
DPU,seller,seller,seller,seller,seller,seller,seller,buyer,seller,seller
DDP,seller,seller,seller,seller,seller,seller,seller,seller,seller,buyer
