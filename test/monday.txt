0001,86f0a6ec39c1c15521b1b3dca50a9daa37e51b591d75
0002,4a80417a8105bc3199944567ceb13f372617f0baef3a
0003,77744d909eb2732242fda8902e3212979bfcbbeb508f
0004,e8afc70b53bf64d0b50f658c6762df7142dcaf29e6f8
0005,50cee6c648e7deeda8b23927f7d64375d0341e4f6f2a
0006,a1facde560db5c54e05b42a9ba21cecf4f4e5ba80780
0007,aa598d242349293a9acc2652f8ff842a2f9da1b4ba07
0008,11e7a6d5b30a02b7075d2a3a0c78467c0714a9fbd797
0009,4628154d1eb0071d14815649f8e998466a921f7ea79c
0010,955267574c0261c2df96fa5e2d63daa4ed3c3454fae4
0011,182a9b872a76e57b37e7704b3d09ef2eab42fd8cfe33
0012,942a1c8d5358e2db0c01afd798c2a40f9ca3df62692c
0013,dd662e62fe865d3ffd11a23c1698a32dc48296ce3859
0014,ac1883872e757c93a36cdff27e9fbf3ba33a183c74e2
0015,7c1737db29829fc6245573dda73245552a83319f69e3
0016,1f051a38b927412ecd08801f772d4804ef24cc5994d0
0017,1e4747d9e8754754665a16ebc80fffcd88b9d170d65a
0018,afaa1d26e31369703feebd8700eb29663157072ad68b
0019,f9497afdf2606cd92a4017cdc79a960066c386988190
0020,4f3d7485d16562fe005b88ebf5e62b1a7ae1af748c55
0021,d3a1986f30426aedf88b6fe205d475b728bf7c208071
0022,73013c7bc0fc64e24875797a05ab41a204e918485df7
0023,91b01102c9f57d32da7cf063a1049d88ae97dd8e5608
0024,70ff924a5cd7444c044fb416aad97d32a82f24af1bee
0025,fcbbf1a58c2e67db15cab473e920d34a2c3c04e4217b
0026,5e3291c44cbdb5b07e1458f523630552d4c06c50f5cc
0027,87b34d628fed5b08b56f437743f778965416f06b36b1
0028,cc36782143c28f547b62a0dff8d30af4a5a4304f5649
0029,314008e743c2190b6895634d0cd9186984a4418e0b03
0030,81b49606f7d80017e256fb9fb699067282494ffca603
0031,fd635bb7f552cdfb33acefa638f18585c65548576b8d
0032,c663256d6ff3f4d9a89d08feeac81d21cc56406493d6
0033,802bdf7bae224012b4913ae398480074bfa332f439e7
0034,ae1c9a9aed623535cafd3fa44a682eb1e04c43b94ff3
0035,e542c2f770aeb8ae9b964a978a7054ff78d8eac99f4e
0036,bdc39888d80febf064468fa52057081257d15e657926
0037,a50382162cff2882c8edc1dbaef4c981d39df13b5080
0038,3eaf62550ba77d8078455dd0f9013284254fd765cec7
0039,e8eec600339d8dbbbca18bc2db0e63571e05f5c0fc1f
0040,08139cdc215df3cd0645ea5080977ceb1b7b507fb32b
0041,c607780b60756deda758ef02d98fa4a6535b3f4fb043
0042,21411a6e5640cea169e64343c16216f134f956e51af5
0043,3628240104b3edb1bdc5b136d1ad0df7ac98335d54b7
0044,e59d8b70d47a202c691a728768dc7caddf4f423b2db3
0045,b43241bc68c31b3ad86bc8fbf7140d00bafd6168d6ca
0046,71e220fd9ae06b3013b96ccd33d28a9104385e5c9222
0047,2c01b9b3a3d1cefc4a692580132a1712462d38e98ed3
0048,fb3d38d76bd9e880ec07ab06e683046555202584f058
0049,fea25a7d6986d1ea45e7a8125de4dc301ec9a59e9d41
0050,b4058eaab8b0d2c3fcbba8236113986f8c11eedf504b
0051,f58f441cdb1e77e850b56812661e93f0580c0bd99f98
0052,5d90dd2c596413a370a7eeeeb726529e73e17848a6e1
0053,a5dfef27db61a443387dae1cb7b0fe9ff85b0fd90438
0054,118fdde5616beba94dad18c4c6edd2bb0b988add724a
0055,0d2cdfdd10fe1d7d81e0fb0549a8d6f23f416d249dde
0056,00011170a4562bbda12eee652582a5389e7dd43143bb
0057,fbea229b4f330b7c61244e207583ad3fb7cacb34ed43
0058,e238013f5c00265da48696c28f67e2e35562610f7238
0059,b7e17ecb72abdd4cd79cc8c55f2577fd0fe1731c5694
0060,457df8af976614cd9b534bda02f20519e7198734c119
0061,8212a555a1c297e65b94ae5fff1f4829877b3f883ff4
0062,b9923c473620cbe17a13ff1a5dc08c63d7660025c33f
0063,1c91e6a5e1405bb8508aeda5336501fb999ffd24853e
0064,4b1a7206aa0f61ed0a9c65d30cd21f98c4b0daf20e68
0065,4099077d7c00555d9d1bef9d9724b97a1be35882ee1e
0066,c4c1ce7421f3910b79f9f4d747eb4830f32723091954
0067,958e860c6474375c91f6f7c7d8794f952a01b4bf1ac9
0068,a565e693feb4068991d4715f9a62e61bbb8dd5d3f835
0069,627593b741605703fe987035c267ffc47fb711d4a477
0070,c36dae3b78034006b1eb6c295ee199fdddd9cb5994fc
0071,c837331578fdf8b35d616b396d1ef9e8e8a0f7c1bf73
0072,3e9579dd711bb72b84eadc9f6529606954f307c094bf
0073,c29c1ed80f9cf95a770c85090d92d06408ba635398ef
0074,d990414e966731f4695e3c5c3f4bd3e4045738d89822
0075,7412172947cbca9676133f22686113318475dc0dffaa
0076,308f072b07040cdd117d8eea1928a973b518dde102af
0077,4876a64c5c6f9a9266f3afad4b3dcfe4000dacd8c70e
0078,e63e399204fd75a6fd0d6c86aeaffea2ae1dc64b78ab
0079,b7d5b4297b36130b200aa0044ac6117bfae4be88252d
0080,33d9b0ee3b8875fcdd8b5f68ea2db7d215742f03a09f
0081,37d279149b235d238f209a3af75e1b77456f62732c50
0082,88c17f75fc75557fb83f592f4d47ae7558b3c12b2858
0083,9c172cfcec400cc0ab944f84e683faead3e0d4183a7a
0084,d1e1db654013e6e5eff822140f1775ff7e84a2f8efcd
0085,0c3388a586c04e0d8beae775c7bd79b73e7d46641b11
0086,4e86aeb9767a07cd921d8561e79d0e3d9bab2776c009
0087,abba5e76d0c14bbba145a298d6fc5d7159ec7c739744
0088,ffbfcc3867b821a2c0242ca8e8f8bd40b1fef58daf57
0089,ff3f11052757c512daa681d54f4b3599ad2406137f3c
0090,dd2ae78252f53a65a3a396a789dee040618721ba5e5f
0091,d2c979dcd2869749c11a671c0c79d95110d84f2c77a6
0092,3f1f59f6c0e02d6f8bda59adde98cff0d7529ae53404
0093,55d75a3b3e9da28a14328e3d9d39dcf9e6acda7ca2fc
0094,1c426ea550c5fa7fd049ffbfac3c859bef03d16d89d0
0095,45b8e5ea01e3deec3fb94e28ed7c0a47599403e4edcd
0096,3312cad6d43ecec00bd032dec1f74cef8fb62bfe0c0e
0097,eeb439ebb304bd25383bd9758195831dbb521d441d8b
0098,62ce1cb3dd9b7110a01298294d4b48031bc4634d994c
0099,9a8dc530a31efd23797b703e94e61ce093a6c6659007
0100,8b99d2911e91b46ba85013a83cfbcf72bf6dc398ae69
0101,8b18975fae390f2a21243de21554ef3f3833d2222dae
0102,9686c078927bfb3fd03889dc3a4d8adb28e5349d5f53
0103,5d1721a4991b14a31446887149fa31e0e00260791d2c
0104,1e71d494c6ce7a1be6e6a05abd1ffc6df78fdcf6093f
0105,df3b17272174f3a1b8ebbecf4260c526cd7f14a93549
0106,f331e6cba47439d2f5093b12b4b794f1e1b48e7641fb
0107,5124788aa5c78e28756c7915f7472230d16d1b31fd66
0108,e350aa8537b7a4a4239310870a5f82ed7a1062caccdd
0109,815ce617b7d81f3ccb955c680edae0e223aef8d5c592
0110,7be1746a02a32a4fa4ae45ef4735d916648756b9fa79
0111,5abfa1efec80194a0e78c788c530b7c00155f909d523
0112,c04a03ce9123516b52f1738c53718923f9a60a25eceb
0113,8a483e777f8333ed9bcb6059878388f71aa00fe0a5c0
0114,ef22c84a3ca8b3e2005482fd28865a7858f61aa1642f
0115,0cc26d13e06147ff32c1ea81f1eb2a5c9e0cecfb40ce
0116,a0826c5de073110f4d6ef6b19f1ac09831f32daafd46
0117,e12c8ede5239307ab064d2fc25917b4546dd57cf2d2d
0118,6f82f228ba5de39a8d1fb380f779e1c44cbef3d0ff0e
0119,c1568aa6d8888eebfcaff179cce4c3df6d852735775d
0120,ce463e7f1362b6fc0cca4d0aa0436bf8a2e7b2544869
0121,a75af5ed26c0b24277ee2b840d0b376e53234bf3a1ca
0122,0f4da22d5e21830230a73e21a7904125e09e1e8f385f
0123,1cdc40c3003964845e6736b385b724bb2e3a3460a920
0124,ac55bd70f147325f7328029e73723a91568f3bee5245
0125,469ae632d37408d57a054f668823c5e2c934a8c15fa0
0126,228bf70cf8f355580bd838529fbe3db2bc048f31b762
0127,2e44d108bfb7468ccc66cf3ff6b50d4be7e23acd6202
0128,a2816bb17437d1bb8750d8d911eb8ca66cf900beaf80
0129,c45c739d314b7ce0ef63f223535e46073e688090e616
0130,26abe2aec22f7ea819180cabf617bf05fd543ddce413
0131,429ca4122c40bb0d45cab60f098535c1879a7474c556
0132,3336ef91282ef8d7ab3cefaaf4a7f4597fb7faddc71e
0133,ec154e7c462ca7f23811e90945a29551846e81269793
0134,7a5e074d27d767e67757a3b0002c7e61de2e1fcc5a9d
0135,51a16c954677fce53e58532cb750882ad04ef8ea1b35
0136,11c48998f671d625746a52abffa08a8920584a736e1e
0137,104357d79e92fc85c9c403af11d2a7d35665cd1240cc
0138,405b705d5f62305732c2f562e283294250c13f200e89
0139,c2d8631329e5b5e0225feff00e8c7eb909e171bbf0a1
0140,da0f3c987d539217d0b6663621ee00e42115626f6d62
0141,9a338269567c17f65b7b4973731413d1559ab4356cc9
0142,8520bd71c827a865c9a2c44546ea350a077892548176
0143,e37bf21a0b17cdade6d1f328f3a7f37685387b315592
0144,5497744eae2cce7a60a4b6d4b35a6bd7080ef0144aed
0145,b4b3793f9bc291401d4edc3b427061ea64d65c223a19
0146,2f695d89d59e47d9e50463387b9a43ea9addbf849ca8
0147,1f334a31bd65fbeeaff6baec29f52079172e049a9402
0148,a62cd4f9b2baed9b760cb9ca01ced0be30567e79b46e
0149,78913b9de7720e1ad22ba9db91077c9a94a8f1d8d404
0150,a40b699b17ad236a90ec0dec3c2a05c8c2d0edc9839b
0151,3345983a04cd2cb625e4d86b3d08c24467e8ecce7a1a
0152,35d50a10ebef6288ddee2d54b063b11b8797de4effa7
0153,53fd0a2eb33fd5b4c0cdee28b07320bf55dd4bf8168e
0154,ec4034b657e6f7791afe82137825106667e2534dc083
0155,8eb215df96d5b9fe1ebd1b52388004b4ffc7df0cb8fe
0156,8fa038fce157c1f5a87d031deb90c570a9cbff5a293a
0157,559855ece5120d2af476e15b16b526089ae3688a0ce7
0158,6a2c9e4854a36b467ceccdf60d229b6dc0b491fd9b34
0159,7aea8a9d185ea01bc079042e41a39c993671d4b873e8
0160,f6b1067ea0ee0d6af03cda41761ee6d2ef28055a1391
0161,98af9ef3eb8d313bfacd6dd9e444b67c630818383b51
0162,4d011a51dd34202449f5a3d030cace3800f003914feb
0163,3131ba1d6a2a8b46cfac0abdce710513693452ceb539
0164,2f44527f73baa8e04aeec514f8fb77a15009d4cc95fd
0165,f1d1d11129b945ed5b05f663336248901d1a3ff488fc
0166,7c75e1361ed63193472e6a3915057985093ff7f540db
0167,2f8d831d366937420101c925f820bf6d1042ad709005
0168,fc5545db273b3beb5bf07fa85ca29ebb31c0c8bcd491
0169,63b3ac731f8b14d3eb5f0a80bc8f29143dab7a4616ac
0170,961fcaf36ed82e75dda92e3ba9d37eb18d4755b69ad0
0171,e618ec476600a607030950f1b6c86e6af6be86a06560
0172,57ff8bfbd51fc6b0b0206ccfa02648a2d4b2f00bc938
0173,8828fcd2a91209ffacab5b4d63570cdb8251000e16ad
0174,8c2d075cb1913f34335cfe698345c9cf234c82a36348
0175,87b113471499544928690fc2e0baea88313a046b2166
0176,55e6c2e4dd1d29a8a7a9fcf74833cbfc45a3c14cd4f6
0177,92b161bdf7e6bc3512b9619b676c7c4a880a9ae12666
0178,21b61f25768a3105e56765a5b70b5482f524216718a2
0179,665660a8ba63e56a1bb589cfa667fd522588cf4daea1
0180,e76bdf4779061f8a87374cd4bc62325197efda10a21c
0181,4f28983e99d011197429a0be3d375b04890eb7b1f0f3
0182,ab9afed835fb44b67657e71803ce80d150d5a2033fe1
0183,0afa3eb5244a72363f1ef5ea73494948478f8f0659f9
0184,7212a2fac5a69a85760de2229100bddb6f19ed2e5865
0185,63bd60f7af391dd2b3aee342a8a063e2d6171c2ed562
0186,4b441671d506554b0b02f38eff391e5111e7554a3475
0187,d2d1de9033224f86f40b39f677cbbf69b69aa51980e5
0188,b4517ca41d43524992bc1b384598d50db812375cf601
0189,8ded47e4c9020e68eb6dc08aea9febe3d6da7513de35
0190,eb6f8ce4905cf2630e194b3767f68d6abf074ab9a924
0191,ecaed2057ef7f53f6f1c8fa1475d578520fc21be0b8c
0192,16a37af4c8e4ac50a34d418c972c4e949b24b00afc67
0193,4594c2aa7817f6107a2d78b5239e72efd8f01818384d
0194,618aebd8ea8af0b2838ea5a12b754cb11380002ff197
0195,243dae6026bcb714a794518e213bdc3fabfa479130c3
0196,e2fe9e0e4fb498b9ee5844ee624f15e916d527d4b44d
0197,c0ae32c5429bee5eb1a72ae0d88fdf6f85a884a9bc34
0198,b5f5335cb355f0a8b4a4de0dd3479a52fb337db41783
0199,6355472abdae66a8cd978807d003cf828e29af4b7cce
0200,ef851a3b1d8119757b31d24e715f500d3a9d69cce60b
0201,3bb81c397d525207d3137a9024e08017473f8c0516b2
0202,7293675bf45ae5666bae2b98f4d2fa0a32dc6a13a287
0203,b8edcdf1b2b5bbed6eaf912f34a5ed69bcdd07b5611c
0204,db3d4074862cc169ae9beed13792a8f31dffdfb26aaa
0205,4fe7b70629cc9bf6596d5bb9e781c357feaaccd82518
0206,46a1666bac6bf5d6634abe3c45776e005855789f6ce9
0207,650fcc8719d4d3c5145f774b228e434cb7c6f59a6035
0208,743b35e5bc6bc4e14c69ba55c9d84bae9a722e178d6d
0209,8e7eaa5d9475ff71fdd36130054cbb606e05689951d0
0210,e5d4eedcd9e12fda963d466945a172b0c64093da2028
0211,f82f215b9f7c498b55bf7a1577ebe12a2c860a4e620d
0212,c45af1e243b708c6ac3538101b488172d3751bc3b25a
0213,f1d093f4f5af2bfbe8d8b83eb490f65377770599b7fc
0214,97471f5f8e82dc779925d9afb4bfec4e23f3d6088e76
0215,8c981ec18c13d109f03f24523835fa8cda09ec89b328
0216,2b0693391873355640feb2d7bb4f7c05f22a3cd07b47
0217,df3979945ebe09d9c8f9372f7df5deec3925b086aff3
0218,cefd917c5d55070bb181f657575f2023da4a537fb090
0219,2b6f1da32b90931c0fca72bc659669949a18b2f928b5
0220,9989bc8a1ead2ac5a44e39b2a4c07e8a0c3818b82365
0221,2982575e3b05c13342ec7aed7f95504ace7f33f1f427
0222,43927d95dc8d43abab595ec441a1e5636c1521d7b6f4
0223,d84d6f3759cc390eec17c797dabc82ba6403ead30662
0224,84925a27dc9e40e1539c3d207ce2c3241f9a4b0ca9b5
0225,09ac131506718100e5dbf870a9c9a8dbfdbc87ef7e8e
0226,489090b35a41d94572a765867bf570915a3730ca6cc8
0227,fc3e8db556f2b4155dba057b9b8a99251c3911333ee4
0228,cdf2abc19f37e8a517c8d2bbf430a9c533e004601990
0229,d85c7bbd892fa5922a6eff4bdd997d5b9fd777cf45c8
0230,5f4813f85d14324ef45238187dd1b8758907f1edb54e
0231,032caa4f78eeefb6bea387da8cb4e5d6bafb6ac600a2
0232,97a54ac343c866e1bf20b58206dd527f056520445b55
0233,dd01c607b9d16e9de955cc00f5bc4b70e5eff209ba8a
0234,0f6e0854c75963da2c830f0e3125018131830b7efd7a
0235,fbc824a18e798c453e9908d25dc03e264e3d7142869f
0236,259b774aa9f8457b82f0fe731dd6937bd6fc0ed1a24a
0237,8d714799b096abf735c92667595b1fa1321a42d9e42b
0238,4ba9ec77085c3c035344cbfa840c52ac75071b78a51b
0239,6a579b54686528ba5f1213653bbbeb4a159bd0b33b34
0240,7403c790f71e8b6d55d5650cb385c6a0afd0daa55243
