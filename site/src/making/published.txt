cocktail-1 9fcc61b9c046
cocktail-2 feae09da3a41
cocktail-3 58d0a1f3d046
cocktail-4 a5e8850a063b
cocktail-5 d91af35f0746
cocktail-6 1dc2cc5e453d
cocktail-7 309a51e27354
cocktail-8 c4992371a220
cocktail-9 a097299e6abc
cocktail-10 7668f805ffcb
cocktail-11 90c49c1285d1
cocktail-12 a32f98fac7d0
cocktail-13 3be3f7445a62
cocktail-14 4ea58f737bfc
cocktail-15 9729b9590f35
cocktail-16 93db4bdc38d9
cocktail-17 75a80c1e6110
cocktail-18 d15283091ec6
cocktail-19 048aba81ac4e
cocktail-20 08c12d00806b
cocktail-21 a1f5b81a4016
cocktail-22 0675b1052027
cocktail-23 d0616373f114
cocktail-24 fa7aedb1f139
cocktail-25 f9625181ec13
cocktail-26 ea9c909ee28c
cocktail-27 9c53c5e2e975
cocktail-28 47b838af1d28
cocktail-29 13ae134aa36e
cocktail-30 569e6a74461a
cocktail-31 1079a899f145
cocktail-32 e55f86a1ec48
cocktail-33 a8e307589811
cocktail-34 aa2988d2952b
cocktail-35 0fe7117b83d7
cocktail-36 20dc0c03a344
cocktail-37 bb8824a169ea
cocktail-38 5144e9981983
cocktail-39 05ae1ce8c9ca
cocktail-40 65e222180e5e
cocktail-41 e79dfada7457
cocktail-42 83568e6f8144
cocktail-43 a2df5a44af97
cocktail-44 c01074e6da19
cocktail-45 d24c88c44685
cocktail-46 777a1e6a54fd
cocktail-47 529cd1353d13
cocktail-48 65b730e8db66
cocktail-49 d88ec0349e2a
cocktail-50 1c0d5367c469
cocktail-51 42d1bbec7c4e
cocktail-52 63ecf76bdf3c
cocktail-53 58b72a3158d7
cocktail-54 764859b57d0d
cocktail-55 9d60f56ce480
cocktail-56 de13084e173f
cocktail-57 e8cdf597ecf8
cocktail-58 a141dc85cee1
cocktail-59 1d9a592fca3d
cocktail-60 b8120a12c45b
cocktail-61 0bad54e495b1
cocktail-62 394c5ac056ad
cocktail-63 62ca5aa05fca
cocktail-64 a9c0455b4757
cocktail-65 7d5c6446871e
cocktail-66 69dad8bac3cf
cocktail-67 00cd56e37366
cocktail-68 b271de592a4b
cocktail-69 436460ff982f
cocktail-70 232d3244711d
cocktail-71 9cc175920326
cocktail-72 87ea049a68bd
cocktail-73 900f0a62bff1
cocktail-74 7b627e7a86d3
cocktail-75 f3b3be72fa36
cocktail-76 c179b5fecfbc
cocktail-77 189d8dad8dfe
cocktail-78 7e4dc976a057
cocktail-79 e0b2d386a071
cocktail-80 050793323901
cocktail-81 144c59ea7c21
cocktail-82 3d741c8880cc
cocktail-83 30d3850b1f36
cocktail-84 dd7640a6c8d1
cocktail-85 97be3ecc6cd9
cocktail-86 11687d2b7db4
cocktail-87 aa8ca086c412
cocktail-88 123eabd2232e
cocktail-89 38424251d114
cocktail-90 056282f4edd3
cocktail-91 fd91361cdae1
cocktail-92 42ad322e286a
cocktail-93 ae462e4fdd89
cocktail-94 846f331adf2b
cocktail-95 78529ed668a7
cocktail-96 a4f9dfaff47d
cocktail-97 3b2e489c57ae
cocktail-98 62279316c093
cocktail-99 b7fb4cc89e73
cocktail-100 bd9f7ba5d3c5
luncheon-1 8aeaff0db1d4
luncheon-2 9a7621ef95ad
luncheon-3 881ac5f2f24b
luncheon-4 b66015aaaf39
luncheon-5 17138557a8b1
luncheon-6 7e8e588350a7
luncheon-7 19a829d7f416
luncheon-8 e796189224a3
luncheon-9 72c8acb0d262
luncheon-10 353e56e8063f
luncheon-11 153c816a8962
luncheon-12 02be6c1f9045
luncheon-13 6944a9705f6b
luncheon-14 bd6e03d373ec
luncheon-15 86d7f5c21d3c
luncheon-16 96cacf3b0a53
luncheon-17 ba33713ed3a2
luncheon-18 3e5c89ecb753
luncheon-19 7c785c4faf8f
luncheon-20 363353bcb056
luncheon-21 3b2c10c162c9
luncheon-22 c3749db14543
luncheon-23 e58dbab3ced1
luncheon-24 4205f1ad12d1
luncheon-25 fc4fa49eac64
luncheon-26 a164b2785255
luncheon-27 11a3c55fb899
luncheon-28 ff12bf88c986
luncheon-29 484f58b05119
luncheon-30 32e5fc23928f
luncheon-31 b04b9847277f
luncheon-32 36f438debb3b
luncheon-33 d3ef20269ce2
luncheon-34 3ccfdc6a5933
luncheon-35 16a987587bc3
luncheon-36 6992a1aa143e
luncheon-37 bbb74db6ea05
luncheon-38 74711eb46cdb
luncheon-39 b39fedc86049
luncheon-40 b13a4ab0e138
luncheon-41 15b2fec77cb6
luncheon-42 507a31552da9
luncheon-43 21ec25da0923
luncheon-44 a2204ee4a39e
luncheon-45 2b0c4b0efa7c
luncheon-46 25b357273f41
luncheon-47 e51ba2ec5d0a
luncheon-48 cda0cd411615
luncheon-49 5032bddabdb3
luncheon-50 09578c244472
luncheon-51 4696e5790128
luncheon-52 632fedb91827
luncheon-53 d62c0e1f0112
luncheon-54 349c0a3c959d
luncheon-55 d77722949883
luncheon-56 69b6da0eb173
luncheon-57 35c84a1d5f9a
luncheon-58 e948c560aa91
luncheon-59 e178e14ddc05
luncheon-60 ccd97dd578cb
luncheon-61 384ac9660591
luncheon-62 ca056fc80410
luncheon-63 4e6caf38c465
luncheon-64 c621e94fb4c4
luncheon-65 4f6a8af83330
luncheon-66 f70e144c500f
luncheon-67 d4f082fb486b
luncheon-68 8474d93d9f70
luncheon-69 b3a2c850f5d3
luncheon-70 4fa142097427
luncheon-71 a10f6ae58b3e
luncheon-72 3acb0be2563d
luncheon-73 b797028ba640
luncheon-74 31ddb17a7bfa
luncheon-75 8560adb49110
luncheon-76 50dd2bfd0648
luncheon-77 4561676b0429
luncheon-78 471301c1b3fd
luncheon-79 ba6ee0d0ebc0
luncheon-80 b4b6fed4d153
luncheon-81 7cf0af5ca821
luncheon-82 39ac7267bab2
luncheon-83 10e900b96557
luncheon-84 cd5b3b563445
luncheon-85 afc926f620c8
luncheon-86 e6e39fa0b4ec
luncheon-87 d766c27b3041
luncheon-88 d5a0e8e3aa48
luncheon-89 636694262a18
luncheon-90 9f202f88be3d
luncheon-91 58248b0cbb3b
luncheon-92 dd8eadb4f185
luncheon-93 e1350d715496
luncheon-94 1524a0a3dfc7
luncheon-95 9b6f722c3eb8
luncheon-96 9f30160788fb
luncheon-97 67015bf9eb6f
luncheon-98 3d974168708a
luncheon-99 3822adcb8c09
luncheon-100 f0d7a6426ce2
dinner-1 8d3f2ffca572
dinner-2 4869bd2999c1
dinner-3 3f998ea50a5b
dinner-4 2bc87416fdc0
dinner-5 cf91fb76da08
dinner-6 9ce3d1401d0a
dinner-7 e57dc67877ff
dinner-8 de0247d1b2ae
dinner-9 0ce77ca617ff
dinner-10 e5102471a57c
dinner-11 7a62dd28b676
dinner-12 5dbf78ded2e7
dinner-13 fc9b5e12ee1c
dinner-14 48c6cb413bd8
dinner-15 dd84825a7569
dinner-16 5cc77ef0f7df
dinner-17 bb8b2e2ac522
dinner-18 209067cf1153
dinner-19 b7df77f09596
dinner-20 73bb54fb41d4
dinner-21 da5c1184779b
dinner-22 db03c868832a
dinner-23 9ccff4695c77
dinner-24 02772ab3c975
dinner-25 2176ca029764
dinner-26 0756ffdec0fe
dinner-27 7eb33ddf15f8
dinner-28 c80dea62ced4
dinner-29 1623e0210829
dinner-30 463660c1c1d6
dinner-31 cbb83a6f2894
dinner-32 5cba4b8eb8b0
dinner-33 4bb6d7ce46de
dinner-34 8d5f83d83802
dinner-35 bcfdfd343e9d
dinner-36 a0baf596a025
dinner-37 b92c4b1d2e96
dinner-38 2e126300cff6
dinner-39 552af26479e7
dinner-40 7e2797647dcd
dinner-41 38808be2c103
dinner-42 a1b5e1979df6
dinner-43 bb233f640e40
dinner-44 85fbcb1981b6
dinner-45 6df01ea5f7b6
dinner-46 030cb94c9cc6
dinner-47 da4909d2926e
dinner-48 e6419aebd8ae
dinner-49 85ee10085768
dinner-50 f7d2ac9149e3
dinner-51 e5cbc1adbde4
dinner-52 cacd066308aa
dinner-53 8d063a3afeee
dinner-54 4ab1b2fc5de4
dinner-55 00e98ee7d667
dinner-56 2042988c9b90
dinner-57 7dc7c6490520
dinner-58 ca033f7b7349
dinner-59 bd403b37c0e7
dinner-60 7ea9e15c90bc
dinner-61 f973e48ce0ce
dinner-62 b204c944e71d
dinner-63 00445e019cb5
dinner-64 21dd5cac721a
dinner-65 4e69694666ac
dinner-66 3b755653958b
dinner-67 b0fd6db58af9
dinner-68 58624b057bfa
dinner-69 94e66959f329
dinner-70 d02c74fc7af4
dinner-71 1e7987b2f315
dinner-72 7acff7847b03
dinner-73 6382d9960c60
dinner-74 98911a5903c4
dinner-75 9c3cce555179
dinner-76 f355cfdf21ab
dinner-77 38eaeba86cf3
dinner-78 bb63d68fa976
dinner-79 c9e10c42dbbe
dinner-80 c276684ec6af
dinner-81 dc8d3fdb7d70
dinner-82 3d2374b4991b
dinner-83 26b4a6c0c17b
dinner-84 2b1c6d838fd0
dinner-85 60613d656d4b
dinner-86 6dbc62d5088a
dinner-87 1422d7d6fea9
dinner-88 e78ee3298266
dinner-89 78e1ff841b1d
dinner-90 9b3a3b32e636
dinner-91 6ca0d3b42072
dinner-92 cd27c54eb68c
dinner-93 360ed350a0a4
dinner-94 1a1af67e7aa1
dinner-95 62a9131015b4
dinner-96 d1ae973c68bc
dinner-97 2eed05238961
dinner-98 cb2982020c85
dinner-99 c10fc14ceb50
dinner-100 c19bab6ee2c7
banquet-1 548e5e55ced3
banquet-2 ec9ac648160a
banquet-3 538fca71309f
banquet-4 7d89f6d40ca4
banquet-5 f1085ef5ec06
banquet-6 7b52b08128a9
banquet-7 ebd0989c8154
banquet-8 3d39dec292ba
banquet-9 da19f25ec5ba
banquet-10 0e3e256878ed
banquet-11 636b492a4bb1
banquet-12 92e9183ac061
banquet-13 b9294209601e
banquet-14 af6a3299fc18
banquet-15 6d93154a3c23
banquet-16 39e47e57b38e
banquet-17 507c10474e7c
banquet-18 b2b236e016fa
banquet-19 6ff4d5cbc0c7
banquet-20 f164101f34bf
banquet-21 fa8646a9acfc
banquet-22 82c3e1dfd80e
banquet-23 ea8a72532aef
banquet-24 044f0a51dd29
banquet-25 358fcd5262f7
banquet-26 123c3e748a67
banquet-27 cecc4f28ad40
banquet-28 2e2a9edaa008
banquet-29 e39f6a2967a5
banquet-30 fe226895307e
banquet-31 0f5db455343e
banquet-32 a8947af5149c
banquet-33 be4e140a04c1
banquet-34 e09261b4b6bf
banquet-35 629f929880f4
banquet-36 b70b488a7c46
banquet-37 aa189449f5e9
banquet-38 64d0ff0aa9d9
banquet-39 c90f4f15cab1
banquet-40 5fa3db66c475
banquet-41 a35a99d325b9
banquet-42 63b1622f879b
banquet-43 ca1ed3947b1c
banquet-44 e59532bd8014
banquet-45 337415ae684d
banquet-46 4859a9cc987a
banquet-47 2613878ad83a
banquet-48 59b5a70e795a
banquet-49 d2a6473779c0
banquet-50 ac09c5efb1ac
banquet-51 59ae7df9ad2b
banquet-52 7c1f6b04b0be
banquet-53 f081889e1e97
banquet-54 dc693f79923e
banquet-55 19291b739202
banquet-56 0402ed9d68ea
banquet-57 b4bb7ccb32aa
banquet-58 148ee11f2518
banquet-59 612b46c075c7
banquet-60 d1e81e9f21a6
banquet-61 12ada1a933f0
banquet-62 941607eacbba
banquet-63 b178da478dfd
banquet-64 e7adeef6e35d
banquet-65 377ea1dc527f
banquet-66 a5c786532241
banquet-67 9ebb7b8d9fbc
banquet-68 03aecdc955b3
banquet-69 6ccc4eabaec9
banquet-70 b8f956a24c81
banquet-71 0765fe055ff0
banquet-72 a3dba654454d
banquet-73 86e577b10ac3
banquet-74 b12eed4384a0
banquet-75 e82bf7a672f3
banquet-76 d660929b0919
banquet-77 739c003233fb
banquet-78 a3f7dc411d7e
banquet-79 806633a78e75
banquet-80 c06d91709fd4
banquet-81 451049e24726
banquet-82 dc5a11347aa0
banquet-83 2691284ec5d7
banquet-84 968c38b316ff
banquet-85 73ec00559d66
banquet-86 ed37a338f8ca
banquet-87 1721dc71295c
banquet-88 184f795428d6
banquet-89 c536b22fe69a
banquet-90 d18fa32d7275
banquet-91 1934705c90a7
banquet-92 54647abcd0a5
banquet-93 319e6582935e
banquet-94 497ade86326f
banquet-95 8515172186f2
banquet-96 8f8e3022ea42
banquet-97 a46753081f47
banquet-98 6e6f93b1e890
banquet-99 c1823d7c3f15
banquet-100 05de87d443eb
