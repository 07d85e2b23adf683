ISA|00|          |00|          |ZZ|ACME           |ZZ|PARTSCO        |270108|1015|U|00401|000000007|0|P|^~
GS|PR|ACME|PARTSCO|20270108|1015|7|X|004010~
ST|855|0001~
BAK|00|AC|PO-1001|20270107~
PO1|1|1000|EA|0.125||VP|BOLT-M8~
ACK|IA|600|EA|067|20270201~
ACK|IB|400|EA|067|20270301~
PO1|2|1000|EA|19.5|HP|VP|BOLT-M10~
ACK|IA|1000|EA~
PO1|3|1000|EA|0.04||VP|NUT-M8~
ACK|IS|800|EA||||VP|NUT-M8-ZN~
PO1|4|2000|EA|0.01||VP|WASHER-M8~
ACK|IR~
MSG|Discontinued~
PO1|5|36|EA|0.8333||VP|STUD-M12~
ACK|IA|36|EA|067|20270210~
CTT|5~
SE|16|0001~
GE|1|7~
IEA|1|000000007~
