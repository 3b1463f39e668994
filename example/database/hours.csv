1,Ann Okafor,160
2,Bo Lindqvist,152
3,Cy Tanaka,80
4,Di Moreau,168
5,Ed Novak,120
6,Flo Haddad,160
