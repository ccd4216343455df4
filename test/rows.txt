00000,457c769f39d8644199c0e5bdbcfbc85b37ce91cbb0,
00001,ea6b44f130436dd729fe69bd9e8ceba6a07d1dec87,
00002,efe26c07ff0d21d7db0b33777738a5c674d37ff13f,
00003,553223a63841460d3b6aa1e68d682728f610fb1c5f,
00004,a2e81478007152dea8651f3fce59796168e9338b1a,
00005,45cfed925923d43f99735b0320db2ebba29a7b3768,
00006,1d288c47b1829c2e219c95ea9dcc11de459506c463,
00007,5ed2db28768b0dc357d311cc481e6a12ea4286239e,
00008,4b5e119e7ec0e071665c6f207889da2130517400f8,
00009,aa6114dfb2335c01fbee9e35ab3c0ac619c62937f5,
00010,37f37ffb5991752a801d56df0cba9e2a5de70f4a50,
00011,f26b23f62869ea32968c0a8a8e5449e0444c86ada0,
00012,2b6e6c346dd6812e97cde3f03456f3f717e9cdb032,
00013,26c270f7968e10f73241cce457ef1a62f06d7d4c05,
00014,8af1765c9153376a80187c2a931b90ef64b84c2543,
00015,00ffac10696af454b3de254d842541d1af6a659a96,
00016,4db7dd00961392984a198dadab432ab5b968805610,
00017,2767594f6b4ef85a9a668ad1263a5a4ec51d127bb2,
00018,3fd1d750864c4d2fdf20317bf545f878523265b42d,
00019,f39c970efe219541e81fa0f9ff1363f06784da05f3,
00020,0191f2bfb28f8e5b3a1d4ad839d17f67e812a0048c,
00021,a637a9c90943386b0944be5ddc7b59604dcf1994d7,
00022,15f65202d028ec73f74ef60b3ca52fb54ebd502e9f,
00023,73ab86f44e3253f4813e4f329621781e13f177c13e,
00024,16e4fdedc44dcad1c6c829f1371753761868295883,
00025,32bad35ac8b688e4d0db52860a963a405deb8dc676,
00026,545aa91b7bbbfa96c00397bf1bc6eec7310c17cc5e,
00027,57ed14dc01bbbd4be9af60095d8fd76eebf51ff2fa,
00028,5e905717f42a5f359ac53a57691b4c839e315f9c5c,
00029,0dc307eb2826f0257096075703ba9246043798ecb3,
00030,4e8f8e8b6c1e921742bffc4ff8749bafcccd19514e,
00031,fc2e6f2d816d7ccc1eab0414d65776a04b371c26b8,
00032,e0be6db0fc842e4f0e7d29ffa1e8d97ba3fe5929b8,
00033,3dea6d0cb5adb914005098fc8b25c4997f789588ec,
00034,0747e867ccc725087917c23cc23d95bdffc60d9858,
00035,501a88d30db00d40c677a67499bca5a61449f86b25,
00036,3cd4420eac0fa3fa4a8583eaef3969a3f86a6008cd,
00037,30395a7edb2a8d553e4da3d688e00135a2276d21fb,
00038,115c4ebb8f6c6590beff25f33aacfd2109d961a1e5,
00039,62febac91e44f069c2244c1b17d8372b40023f6f5f,
00040,6ff1342652970b0f1a7b40d8d771af6b3ddc784b24,
00041,cef501743c6908ec091fd2ff0caad29e3d3b2dda2b,
00042,dba1dbf97087ae854d321b74fc2acbf5f6fcf77cb0,
00043,57d7c0ba5fef5451ac86a27a413127464675804a78,
00044,3bbe5e67f753e0e6f970812551c1d01cf21e8360d2,
00045,f6f906fdbde320886e7eb6f55ae9ec2da5c680a0ef,
00046,9898d37f3c1228de418ba6563a5d1c2eacb5d1167d,
00047,f21db64528c3e2832e6532c8ea50508cc50f0dde80,
00048,58e07f5cd3e527108dc638c937118fcba2b85fc65b,
00049,b717d1b1235f6596e91cfda96d19c90832af77c24e,
00050,29dd095d49392f8f371e58b4063416ab8debe547d5,
00051,e1dd557c56c3cd43992b0ec51af91ffb8bb4ddb0b7,
00052,36e3394b7c71f6f48d670ff2be0c0f57953952a62d,
00053,0c30a694aa0111da3df3f60200fa6b795b98078cc6,
00054,bb5e2d406b816e5369caf0ab2b3a1046622b837649,
00055,37eb11d14de116806b6dbea58c8c73acd83631cc5b,
00056,94f50e59e0b61c465851e1a40a0d7858c640e2bcf0,
00057,362c04d4086d91681c8f9c59d7071eece2f4c6d72c,
00058,e680b2de9fd7f1ddddd936b0600c2573de24e3f95d,
00059,8f43def4e74197553fc9a484c3d15024d5d48287fa,
