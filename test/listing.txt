0001,e1e903a6708ad97a5af48cb3eac9f746410801f53549
0002,61794732d252ee12c509bc1015ac2041e78802d3208a
0003,2bdb435585e3be4001f3535f59f98ad5f10b9bd02467
0004,0e07ef2e535d723f37e2e0e8917b653da348bd7d43d2
0005,d22743124123d0ba4fc0f5ea357237a3da07b0927ba7
0006,d4c92714db1e5d9c6724add69dc3da6c8b475ac6fb6a
0007,07bc7bbd958a7e0dbbc453a897ea817008ee21fe8659
0008,a8371903b31153d8c04f74f91d3be9d064238ba47f7a
0009,9f9bc040920f3523f620c99cd069b1f05f2d7c562a9c
0010,4eff7aa6c1913b3a218949b4042b84d04a2d34861624
0011,afea4619804fc8f9fd3c566407847fc0593a524d50e9
0012,9767d9bf6239bbcbdce164eee5829e099f3691c609ae
0013,cccdcd87710cbd155810912b8184a675bc4b21b5d026
0014,a7cdda439a09508ad7cd4eff2470090d05c9432cb9f9
0015,da75def7abc27aa6263fda03a9d9ba7367229bc7b626
0016,6ce1aa581492c1e328a8f6920b1d1d933aa7726aa210
0017,7b97d34ee95d22ff30200c709ba557df3d53d8d0b577
0018,a6f44a5a05613f03051e665c21cf2f28e81a0cc8f143
0019,5a4d7e2d8a71a67b4c557e5bbc78f7e025793684bd0f
0020,8b2f7184de7ece3f0536822b29893c35d2b4b1c330bc
0021,5a03387d4157438e641e69175798a755853c9f5684c3
0022,ba9ca40e27e7a064764fff57783ecea2fb86431d4d4d
0023,502f1d41c7cbdacbc5a74f8eafda01b2c8be85b01815
0024,04f7c04c2063e274a9eca4766e64e648265362830a1e
0025,9845fa956802c2055e992de8bcaff3488319733774e2
0026,cb78fbc5e57b467a2bb9e48d134ae98a020a00e5f5f7
0027,0d7263afa265f51e83e5fe00e326b097b527b80e755f
0028,6d6811ccec5c8c30f62fd14b412818b33d2f3c9de3da
0029,ac54db18329a38088c48e98f4ab2436c17ea1f69f9be
0030,1ca2e975523b8fbcf15ce30013c6422e69a84ee585f5
0031,7dc00ed87f9c0a5a51cefcbdcf0eb8035ceff89eb130
0032,b282133a159787617ad91a3104f379fdedb280d617bf
0033,70a5505442fcbdd4737e39625bf588d32a0a48e11310
0034,75ee4858475531fc2bae3afea1f1de0a7c72f72e0310
0035,e12101da5dd90d14780a614bf37b943bab8c21232ef3
0036,2dd05d760856d79ac5490fd3ddf83f7a632c3c1a823b
0037,bc904998a0ce545e8a1117dbdee6c6476740c607b4a8
0038,8f23ae7dbdff4b29c323f24f5919f388961caa77be36
0039,cdd7c7d45f2a71fb6b03ea6fb9a7fbcd0fd5d14d99ab
0040,6d5e1634c35d678222f620d14c9670cf91be7526fbb7
0041,007824b774c30155cf91e0feb3a28d915f4717b1dc0e
0042,11e7b2e6ebc90f3a97c2ff1f14fa2778eb90ab9b969d
0043,f12aa89b59bb01b39f444b14f41a7e3e91b5086f6251
0044,804a614e13e22d0b82d04d20ac3d7d1a79878d66aae3
0045,e0933a16ef15d95f5a568beb3d544034a0fd792ae0c0
0046,4833ba8b3d6a99bcfd5baab5982adaf431683205f92f
0047,1941f9f01ab7ab7142586eebb3fbef0c9f698b94f998
0048,9ca96485dcbe86d140b0c3d99fa6a17168c0149afb0c
0049,54cecc38598ec2472c9017eee0f8548aae4be2332118
0050,290cf58ef4952e991b12d68bf11423fc2bc124c49371
0051,ad219b5db35367542e2886a262c0a18074b65f355364
0052,68f624b2036ed7306b3f6b2925b628025f5a80599b3d
0053,3b72688515cb4f339d9ff4b951c7645291ac8ee886fe
0054,621283f60be44761ab8b7278ee008b567326f110a83e
0055,ee7b4e9858e1d31295d306953af2f7c3e116aebbcfde
0056,335e470c3cc171b22eecb9cbd00cc8a1a2594f21020c
0057,a9fcf8d41bd7d49ae78d08fbceb2657d201c648bfe17
0058,79a3a07200d8841a0fd2a0a835d68fbf6ae85f22a14e
0059,6c4579a88cced592f3498ad9831c6e7c1eff43ef0bfa
0060,cd05a4b3e5f2e6545627dab79db78587a415c0f6548a
0061,3fe5e16132c019d56c370756ac6a5c9fdf54d7fde5ea
0062,42313a10a320f87f293b78587d35945c25e54cbe717b
0063,f28842f1eca90e4d76f153cc1c17d47cd1fc26306d9d
0064,de4b43cc3f8d6ba7f9a7a63844001afa768a3c87e2bb
0065,fb30319dee115d8efd1fd9fb3939733d6f2a1139aeba
0066,58df63595d8baa1bc225ec4ecc7d17b13eea964b7da4
0067,5276382ac1aca9c316133a670177157ddd2834448f6b
0068,5f990843f471460798ed40d52f80012e9aeb081cc086
0069,85c42b761d6ab0883396880a9dea4bc31406880e4372
0070,59bf36d9de0ac13db678bec8fddb4143798800ee5319
0071,4d965e1c3044032745a4f1c66ee7813e33923d4c208d
0072,575017ca67b477b5ae5d00916644d4d1e6bddf6ecafe
0073,1abb989ed81d2bee59e43e429a6b38460203f288710a
0074,ae9885d7c9ce882c9a3d07a5e7d4420e397a34c1e174
0075,c2eb4af72b59ebba5c77aa1f5895d815556c2ac68d3e
0076,565fb1f57a76c8ca1b6a318acefe05e5889c235667af
0077,531b65a3bccc6d2676303c1c7c66bcb83126ecc1f305
0078,342a01bef91c473affaf45060cfa2cd1db885888a241
0079,20b9637e0f0de356e85f4abbace2bf00bea4f26c6aa1
0080,0cdecd15a72fb488f7b9aa058a7d9c5f74a8044818ac
0081,b5847b18eeb1c51fa3eeaf2dc2236cd5ec29889c5fcb
0082,e9c5a0e263da7c26b18c2a2d9d62e4048644688f0c49
0083,94648e7cf24682d49cfb3da58bae48be4abe55f5820b
0084,f178525f714a36b263dd1f9622e7991fbc8e0e7e62a5
0085,ae22b826e7ea1c54eaf80e77fc326c560d8cfff7dd47
0086,a37df2bcfdbb10bde34b3b33809b55977bd15b554742
0087,4f55583129a567c6ee5b0b69562a8180f2cdf6750889
0088,d0acb2225e24ae10ec75536e71fe72a6f32917fc5d6f
0089,a6bb6a64a804b9d9772b97a3c8f816ac79a6fcf99b96
0090,c7449162421600fc02375357210f566fb5b68b6f7add
0091,31500229be0620e7b210f211a2a2891fe251c323c9e9
0092,f0b9dbafd5d20f6ea064d8c7a8402b30925db7c509be
0093,31765e2421a9c4e5265767487a91b07d0aa4f9e85782
0094,9d29c2b85ef882effa58b363483af554122fdfbedc2d
0095,148c9e44ae239855e9bffd1726eeeb19e9c041e852df
0096,8be9cedc9aea27122c91817eeea2542a2c943c6b3b07
0097,9cbb4beafe851d85c35aa68e193dc903099209f8c5da
0098,32b9ab02fa1f0ca567a4fca5327a192f5dd31f416881
0099,b058c4b68ce8c97ce19590eb440cecf415997205934e
0100,8535e3abd15c2dccd6aeb9d048c8ffca232fd47b15e2
0101,c12e6b1ff57d4bdcafdec67ecedb5b8ce870dbb14168
0102,e92cb689663c71641bfd60905bc48863c98be3529cde
0103,3949a053cc840c8e1fc1843e84306c00c3c662ba8340
0104,97110203d67782afb498d698b4641ad185a5ffa90ed9
0105,6f7b9c72d2be7d05e37f166cd71c3b2aeadd31c787ad
0106,7d43b180a6be6c606ae3ae0e57957238f4d2b7b8f3aa
0107,01b2b0f8b8842b894aae60fb3b00bd6bac696ddcee8c
0108,a5fa160b19f23a80bf62db8fccad6846b3941430289f
0109,9b2244d39fb65adf9d71bc204dc5282108234e8004b5
0110,a898f5e47d4af07cdc186b3182b87702d50dbcc1997f
0111,08f9d9f97029c48c8690257068477def07629d7d4031
0112,84cfd714d99b179f13d6fae915132d62c938e0286135
0113,5b7bb3bfab9cff7b97bc3ab81a91b1d7cb4efd44083c
0114,64c42efbd4a5694e0a9a5ced1b56c57786e3db9f9e84
0115,e59bed6aa45ea70c385cb87c97ae49616dba07717096
0116,e6dc21a93717cbc1e444acfcef9ddb3464877a187d4c
0117,081de5474bfebdbc88f7fe8785d6d0c84f16b69f1925
0118,fa75dfb19e16230d8cb049eb1f79801cc2ecabd5881c
0119,fc6cc05d3146637582cac768b7e4e58f8330e48f047a
0120,43d110ee44ddd66654805938019f1d69cf7d3125b1ac
