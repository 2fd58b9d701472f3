id,text
A,I oppose the rule on wells. Do not adopt section 4.
B,I oppose the rule on wells. We measured lead above the limit in 3.2. Do not adopt section 4.
C,I oppose the rule on wells. Do adopt section 4.
D,Test yearly instead. Ann Lee
E,Test yearly instead. Bo Diaz
F,Test yearly instead!
