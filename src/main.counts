@
=equal#08acf438 d84f7ce0 32768 10dd8010dd8000008000007a000001
=equal#0c16c929 59304aae 8192 10dd8000007e00007e
=equal#26271617 d84f7ce0 16384 10dd8010dd7e00007e00007900007e
=equal#2f73574d d84f7ce0 131072 10dd8010dd72000001000072000080
=equal#442e5ae1 d84f7ce0 524288 10dd8010dd8000008000006a00006f
=equal#66ccb9a8 5a006be5 128 10dd800001801b748a10dd89bb348900007c00007f000001
=equal#75e8b253 d84f7ce0 262144 10dd8010dd7f00007300007f00007d
=equal#89bd0322 d84f7ce0 8192 10dd8010dd7a00007a000001000080
=equal#cda7af00 d84f7ce0 524288 10dd8010dd7e00007500007e00007e
=equal#f385d16b 9022b33e 524288 10dd8010dd8010dd80000080000001000001000001
=get_four_digits#00000000 00000000 33554432 000080
=routine_copy_items_of_row#8fb2a3db 320fb825 256 0001801b748abb348a000080
@./src/alignment
=Slide_add#3d3b200c 67e4493e 16384 0001801b7488cb10880001881b748e62858e37768a00018e0001881b748ec17d8e37768d00018e66a6880001801b74880001881b7496cd4996a07d92bb3496f89788000080
=Slide_best_offset#8829635a 0b4a3324 128 abc380000101585b801b74993e809910dd990001747d979910dd99000199000274cdcb017d9774000174000299000297000197bb349900018010dd8010dd800001015fd4801b74994ee39910dd990001937d979910dd99000199000293cdcb017d9793000193000299000299000192bb349900018010dd80000180000101d912801b74011b74012a320100000110dd800001012317801b749946789910dd990001937d979910dd99000199000293cdcb017d9793000193000299000299000192bb349900018010dd80000180000101654d801b5f7e00017ecb10803a1c7e61f67e1b748000027f2a327b00007f000001
=Slide_deepest_offset#8cf94680 cd61e3b0 512 abc3800001015fd4801b749c4ee39c10dd9c0001957d979b10dd9c00019b000295cdcb017d979500019500029c00029b000195bb349c00018010dd80cb10802a3272abc38000007d2a327f000001
=Slide_new#4339b5c4 00000000 1024 000080
=Slide_offset_in#52f1ad6a 9da77dd9 512 6fab801b74801b7480014580b78280000001cb1075bc9973b78273000001d1d373b78273000001
=Slide_stretches#b1bedf7e 7a5cb0d8 1024 585b801b749b1b749b10dd8a00019beddc9b2a3280
=Stretch_distance#32e0a663 71e33334 16777216 466f80
=change_at_crossing#3ef08d24 b4e0e155 33554432 cb888000007eabc37e00017e10dd7eabc37e10dd7ef9e57e000061
=count_clashes#6649c421 e1b8ff33 4096 0001801b74935ac793000080
=measure_depths#6c6a80b4 6ef2e177 1024 0001801b749b2fd69b0001801b749b87e89b000080
=neighbor#eb3d009c 18eac963 33554432 9dac801b74809dac801b7480e00d8000007e00007d0000709dac791b7479000079000066
@./src/audit
=Audit_accepts#b4c96506 24908e9d 524288 9f8c8010dd8010dd801b747e2a897e1b747ecb107ea3b87ea507787a1a7800017d9e117800010100027e585b7d00027e00017e30fd80000001000001
=Audit_accepts_rows#d2cf23f5 3b1ca894 262144 0001801b748da41c8dcb108d1b748d909d8d1b748d6f4e8d00010100010100028d1b748d619e8d1b748dcb108da3b88da5078d7a1a8d0001839e118d00010100028d585b8300028d43af8d00010100010100028dbb348d000001000080
=Audit_hear#9d311277 49d8b835 4096 dc0d80
=Progress_advance#b00997a8 37d1be63 524288 3e808010dd7d70f67dcdcb7d00000100017d69927e585b6410dd7e00017d00017b00017e2a3280
=Progress_advance_by_row#7da6205c ce60d700 16777216 699280585b682a3280
=Progress_allows#1fd5a4d9 a1f4a70a 524288 3e808010dd7d10dd7d253e7d3a607d0000011b747ed15a7e1b747e909d7e1b747e6f4e7e00010100010100007e000001
@./src/batch
=Call_action#31e6a2b6 8ecb0987 1048576 00058000007d00007c2a327d000001
=Call_lost#5e80ddcb bac110f4 2097152 10dd803f5280000001
=Call_of#a6ccb434 0d2e5fc6 4194304 10dd8000007e10dd7e00007d10dd7a10dd7a3f527a10dd0110dd01000001000001
=Call_opens_gap#689bb30b 86019959 4194304 cb1080abc37e253e7e3a607e00007e
=Row_entry#2f91c4c4 5d07e427 262144 baeb80
@./src/board
=Board_add#82513636 027ec1ec 32 16ba801b74982273980001801b749a77b49a1b749c90419bbb349a000080
=Board_clash#82c5020d 12935638 4194304 9e6580871c7b8d267f10dd7d1b5f7d00007f
=Board_clashing_spots#af1a42eb ce0eec66 256 0001801b749bbb349b0001801b749babc39b000198bb349b000080
=Board_events_until#71e5bf7b 47e97c05 8192 0001801b748b67158bcb1080b78280000001
=Board_judged_until#ec1f710a e53d8c71 128 43af801b7485cb10850001858cd68504be85d556013a9d853ac88579708503a101cb10850001850001852a720100010100010110dd01d8a301000101000101000101eb4385bb34841b748970f6890001898cd68904be89d556015449893ac88979708903a101cb1089cdcb890001892a720100010100010110dd01d8a301cdcb01000101000101eb4389000189000080
=Board_likely_damage#55b561fe 103afba3 8192 f21f80
=Board_make_due#8863c150 189b0acd 16777216 174f80174f7f585b76000080
=Board_max_room#80574a27 5dc654f7 128 1b7480871c80f080791b74838d2683055f83bb3483997979
=Board_move_to#930f14f9 2fe8457b 16384 1b5f801b748b9e658ba07d841b749310df93bb348b000080
=Board_next_clash#ed923d14 165f2eab 32768 000180abc389b56d89abc389000080000188000188000075
=Board_next_line#eedf349d 3c3980c7 4096 ce7f80
=Board_reset_to#46fa5a6f 3d8cc9d6 8192 0001801b748b9e658b988c781b748f90418fbb348b0001801b74869041862a3280
=Board_set_excused#e75d98f5 758e033a 65536 174f80000180000176000080
=Board_slides#87965ff6 04309781 32768 585b801b7483e38781000181bb3481000080
=Board_tie_to_gaps#2779a308 d6c2efc3 32 0001801b7496585b961b749810dd96988c96bb3496bb3496000080
=Board_update_view#d4951d10 7aede55c 128 0001801b748b00028b2a908abb348b10dd80585b80a3b88000017e000080
@./src/bounds
=Bound_least#33d5d933 c01fcfc0 8388608 109f80
=Bound_opposite#0b4068c9 05e73ae0 8192 871c80
=Bound_shortfall#7ed9e92d bfc60d52 4194304 86fc80
=Bounds_blame#5851cb5e c784791f 1048576 00018010dd81a3b8800ff37d000080
=Bounds_guess#31f2e091 279ec1e7 524288 412e80abc382e6938210dd8244798275c280a3117f0000802b0b801b7483ccdb82585b81bb3482000180000076
=Bounds_keep#3e1e3fac ecd183b0 524288 8d268000017800018010dd8000017800018010dd80290378000280585b80000080
=Bounds_new#4b6136ff bacf3d0c 8192 0001801b748beddc8b30fd80
=Bounds_retract#a85e9647 5770663c 16384 abc38000017ecb107e585b7700017e1b7485000285000101000285cdcb017d978500028500017dbb348500017e10dd8088f27e1b7486a3b885000185bb34852a327e00007e
=Bounds_truncate#15722ae6 d2f6f1e4 524288 0001801b74821b7480f0808000010110dd8010dd80a31178a311800001801b74821b7480f0808000010110dd802b0b80000180000101000080
=is_larger#706edc98 580693b2 2097152 c7c680
@./src/clocks
=Clocks_anchored#07e2aa28 f0e7f601 32 0001801b748bbaa58b000280192080988c7a0001801b748b2b1f8bf0808b00010110dd8b3e808b00018b00010110dd8bbb348b000001000001000080
=Sample_add_address#66d43820 6c79c11f 1024 000180cb109310dd93a3b89300018b1b7493bb34930001801b748b49238b000080
=Sample_clash_rate#546b3d88 6b818c82 32 585b801b74905e7e90a11280
=Sample_fit#91173f9c 71b53d69 1024 c481800928806b64801b7489cb1089021189000280585b7f585b7b10dd8000017e000080000001000001
=Sample_fit_each#940f2b58 b4a98213 16 0001801b748bc6418b000080
=Sample_horizon#1bdb9d7c c954152e 1024 0001801b748b174f8b10dd8a44a401bb348b000080
=Sample_merge#34e5a3a0 d507a00e 16384 a95d801b7492fff892cb1092000192bb34922a3280
=Sample_of#e19a2cd1 ddc884b9 4 0001801b748b00018a1b748e585b8d1b74a3050da3253ea3bb34a3bb348dbb348a10dd800001010001801b748a00028a00028acdcb017d978a00028a00028abb348a00018010dd80585b801b748b00028a00018a000101bb348aabc380000180000101a1a1801b749cbb349c585b801b749cd36a9c00018f1b74a39041a3ba8a8fbb349c000080000001
=Sample_rebuild#4fd877bc efb7aaa1 4 585b801b74a36bdda30001801b74a39e3aa30001801b748bbb348a00018000018b1b749638b995000193bb349510dd8b00018010dd8a253e8a988c8a1b749310dd93253e930002935ac893cdcb017d979300029300017e5ac893cdcb937d970100029300019300018a10dd9300018a10dd930001867d979310dd93000193000286cdcb017d978600018600029300018e10dd930001867d979310dd93000193000286cdcb867d970100018600029300018600019310dd93000193000286cdcb017d978600018600029300029300018ebb349300018a10dd8babe48a1b749a76419a1b74a3d260a30001911b74a59e65a59c1da3bb34a5bb34a3bb349a000080
@./src/digits
=add_hex#00b47cce 4f99c18e 524288 2a3280
=leading_zeros#703289ad 25ad3100 2097152 863680
=put_decimal#bde07f10 011a9dfe 2097152 1b74800afc80d66e76
@./src/event
=Block_extent#6a5de116 94b052b9 524288 10dd80000101377680000080
=Extent_of_byte#76f1a7fd 00000000 524288 000080
=Time_where#37041816 ab021bcf 2097152 cb1080cdcb80000080
=Words_next#002e037d 96ff8108 8388608 10dd801b747f57ce7f00010100027f46ba7e34507e57ce7e00010100027ec64101bb347e00017eabc38000017e00017e000080
=parse#b06e3afd 3535486a 2097152 abc380000101000180abc380000001000280825179000179000001abc380000180abc380000080000001000001
=parse_event#0ca759d1 88687d9f 2097152 abc3803e808000018000010110dd803e808000027e82518000028000007e82517e1b747e76517e00000100007e000001000001000001000001000001
=parse_gap#906ba7be 3d6a4eff 262144 10dd80000001abc3803e808000018000010110dd80000080000001000001
=parse_number#94b15fb1 197b82b2 4194304 abc3802a327f2a327d
@./src/feed
=Chunk_line_count#30f3e7c8 4d246000 4096 0001801b7482eddc80000080
=Feeds_furthest_behind#586a76ed 3f00156b 8192 0001801b748a9ce08a10dd8a1b748a000184bb348a000080
=Feeds_next#686295cf 807e23f8 4096 447980725d01585b8010dd82345080725d71b2658000018000010110dd8010dd8030fd74e597803f7e80000101c6418000000110dd8000018070278054c88070f680cdcb80000001000101000280585b80000080
@./src/gaps
=Gaps_change_room#f96c9ef4 4f99c18e 262144 2a3280
=Gaps_close#e27ff0d4 4249e8ff 1048576 174f809e657b2a327b00000100007f
=Gaps_fill#3462c8f5 8914b4c3 262144 abc380000180fd0c80
=Gaps_gap_with_room#973ddffa ad068f3b 262144 9e6580abc37f10dd7f10dd7fcb107fcb107f00007f43af7cabc37c1b7472cb107200007200007c
=Gaps_open#4eb7331e d97cb967 262144 10dd8010dd80000001e57d80
=Gaps_release#809aa377 5ab6ada7 256 0001801b74960001961b74981b7496000193bb34960001961b7498cb10961b7494000183bb3494bb3496c64196a11280
=Gaps_reserve#a0782283 ad29a22f 262144 abc380abc37f00017f41077f00007c
=Gaps_take_seat#c2e6f5ca 08534901 262144 abc3802a327f10dd7c3e807c00007cabc35babc35b00015b8d265be7d05b00015babc35b00015bd2605b00000100005b000001000001
=Gaps_update#69551a22 0cfda061 262144 abc3800001809e6580253e8010dd80253e803e8080000001000280585b5c585b8010dd8010dd80585b5c585b80000080
=Gaps_update#e0133be4 4c823437 262144 abc3800001809e6580253e8010dd809dac80cdcb8000000110dd80253e803e8080000077000280585b01585b8010dd8010dd80585b80585b01000080
=can_go_earlier#c5145800 580693b2 65536 c7c680
@./src/groups
=Groups_address#ceb8250d cbb3154d 1024 cacd80
=Groups_group#9611e53e 455dd3bf 262144 e76180
=Groups_of#eb4df0ee 47d2146c 4 585b801b74a39e65a3585ba3000101bb34a3bb34801b74a310dda3bb34a3bb34a30001801b749c66a69c0001801b74a3f578a316eca30001a3000080
@./src/history
=Entry_is_invented#0186ba9e 8af4d7c1 1048576 fcdf80
@./src/inputs
=Input_open#5d0d1fb9 2c525114 128 abc38010dd8000018000010110dd80253e80000280abc3802a3280000001abc301000001000001000001
=Input_read#4186d0c9 3c750e6f 4096 abc380000180c2728010dd80abc38010dd80f9e580000101000001121674abc37400017400000170f674f08001abc37400017400010110dd7451d274b78274000001000001
@./src/lapses
=Lapses_blame#73dd9152 97c18220 262144 0001801b74832ebe831b7483f578810f2c7e49ce80b2a980bb3482000076
=Lapses_of#f71966b0 5ca8e967 256 585b801b749310dd9388f27bf080934174930001801b748a00018a1b748e585b8e1b74961cf396835d961b749600019693a27c1b747c12167c00017c00010100017c10dd9610dd8ef08074fc7296ba8a96bb3496bb348ebb348a000080
=Lapses_opened_by#49e76928 bb8d7d00 524288 7b32801b7486533485377683000185000080
=Lapses_room#6c3f4d34 89670248 256 0001801b748a00018a1b7497eddc97bb348a000080
=Lapses_with_room#1092bb06 24b8e708 32 0001801b748b00018b1b74961b7496000196bb3496bb348b000080
=end_at#0de4bd32 bac110f4 524288 10dd803f5280000001
=room_for#a47f1c1e bac110f4 1048576 10dd803f5280000001
@./src/ledger
=Ledger_clear_obstacles#99c7cef9 c671ecae 262144 988c80abc3805f7b76a15a76abc301585b01000176000001000080
=Ledger_commit#00fc6350 2856cb67 256 0001801b7499174f99be1899988c95bb34990001801b749593a2951b7495a7b39593a2951b74957eba95abc3952b42948e3f94000001bb3495000001b2a980
=Ledger_count_clashes#5f1febf8 8c0dd566 32 0001801b749a00029a00019200019abb349a0001801b749dcb109d000198004c9dbb349d0001801b74a35781a3000080
=Ledger_each_change#2cb22e74 696ff5dc 262144 0bd980131c801b748948bd89d26075000075000189e660015c48011b740154c8010000013e80015ef201000001000101000101000080
=Ledger_each_change#d9a9c298 f2367d27 4096 0bd980131c801b749348bd9330aa843e808300017f000284000001000193e660015c48011b740154c8010000013e80011337013e8001000101000201000001000101000101000080
=Ledger_find_rooms#aec216c6 29da1d47 256 585b801b749a93a29a1b749aa7b39a93a29a1b749a7eba9acbf19a000101c6419a585b801b7480c64101000080
=Ledger_is_quick#2294ca36 ee445849 524288 abd980
=Ledger_load#f7ba080d a8de0e61 256 121680725d800001801b749dcb109d000195d83b9d00019a6e579c00019ccd499300019100019a1a3e9dbb349d0001801b7495572595585b801b749a27899a0001801b749d5c3f9d004c9d000195bb349d000080
=Ledger_make_room#b907e776 4666c89e 1048576 fe5880725d66000080
=Ledger_note#a0a4256f 1405fbe0 1048576 897280
=Ledger_obstacle#a50a6a4b e6bd611c 524288 e97c8000000128be80c0d48010dd79a3b8797234780000806ab97010dd7010dd01000001871c70000001
=Ledger_play#8fb27f29 872d77ae 2097152 6bda80dd778000007dea077eb1677c585b7e10dd7aad4f018e3f01000001b1df01000001cb107aabc301585b0100017a00017a00007f000001
=Ledger_play_quickly#1b69356f 4b51eeb2 524288 b02380
=Ledger_undo#e1ed2763 5dad72ba 65536 0001801b7482a2418295b880032c801b74859423843776830001849c27801b748070f60110dd01cb1001ffa101000001585b011b7401f08001000101000101000080
=joined#1fc34be8 fcbcf0e9 256 1b74800001011b7401000201000101bb3401000101000101585b801b74801b740170f60144e701000101bb3401000080
=play_alone#9cce8cd8 ad8fcecd 524288 0001801b748d0e338d00007c836e8d00007f
=undo_alone#45bebf49 2301c742 65536 0001801b749129c191000080
@./src/leftover
=Leftover_move#00541b0a 035eccb1 256 10dd80000001585b801b748cc6418c0001801b748cabc38c00018a2ef18c889a806f9480000001
=Leftover_take_from#62d40605 790b3d34 256 585b801b748a10dd8af73e8abb348a1b7480cb10800000011b7482708d82f08080000080
=renumber#3f47bb40 8784cc2f 256 f080801b74a1fb07a1000080
@./src/live
=Live_add#be516ee4 835fdef4 262144 619e805f7b800001015f7b801b7480000101000180000280000080000101abc3013e80012a320110dd01cb1001619e015f7b017b88011b7401a3b80130ca01000101770d015f7b010000013f5201cd490143af010001012a3201
=Live_has#3df19ff0 7be4b42e 2097152 619e805f7b8082517510dd7022f770000075202980
=Live_overlapping#e72b5e17 4f99c18e 2048 2a3280
=Live_remove#41f979f5 cb227099 262144 619e805f7b807b887a1b747aa3b87a30ca7a000180770d805f7b80000001cad98000007fb7827d
=Live_reserve#eb1ad2b4 dd57f877 2097152 619e805f7b7d7b887f1b747fa3b87f30ca7400017d770d7d5f7b7d1a707f909d7d00007dabc36700016700010110dd67585b67000267abc3671a7067000001000001
=block_in#97e09766 afdcce09 2048 b78280
=is_in_the_way#aa05bead f9670c24 2048 a3b880b78280000001
@./src/log
=Log_count_until#b3733bb8 ce8075f4 524288 0001801b74843e8083af2083af2083585b781b747f53977f37767d00017f9dac78b782780000019fa183cb1080b78280000001
=Log_drop_until#8d532d74 ecefa881 8192 ae17807945801b747f00017f000080000001
=Log_first_line#45f12b7a 05289da2 16384 10dd80000073516880b78280000001
=Log_first_time#a3543fb4 6aed373a 512 10dd80000001cacd80
=Log_read#2e44515a 678c55ac 8192 0001801b74898e52891b7489af4a8980788946ba7acb10016f9401000001cb107a8e3f7a00017a00010110dd7a00017a00010110dd7a10dd7acb107a8e3f7a00017a00000100000100016f00017a000189000001000001000080
=Log_read#dbb39ffc c838e1df 32768 0001801b74878e52861b7486af4a8680788646ba7acb10016f9401000001abc37a00017a00010110dd7a00017a00010110dd7a10dd7acb107a8e3f7a00017a00000100000100016f00017a000186000001000080
=Log_read_late_row#4c44ca66 5d957213 262144 10dd807d970100028010dd01585b01fceb8086b980000201403c01000001000080000001
=Log_read_rows#000ac526 f2b07711 524288 78fb801b7480253e80b93f80e97c7e2a327e44797ecb10016f9401000001cb107e1b747e00017e000179d2d27e00017334a27e75697e78fb79cdcb7900000100017e78fb7eb7827e000001000001
=Log_start#37059506 15be9beb 4096 1b748077b48000017410dd8010dd801b7401f08001000101000101121680e97c801b746ddf556c320a01514c0159f70100010100010110dd01000101cb10016f940100000118ba01000080
=Part_gaps#e674d228 9ae3b35c 32768 0001801b7489cb10891b74898fc689000180000289000189bb3489000080
=Part_is_empty#91b8b6ea 8af4d7c1 2097152 fcdf80
=Part_note_ends#661e1055 bb9a8941 262144 3e80803a9a80000080
=Part_set_time#d1bfd7c7 898a82f6 262144 d58180585b62000080
=Part_tags#7e98400e 43752aef 32768 587e80
=Part_times#81fc9813 43752aef 262144 587e80
@./src/main
=refuse_repeated_files#43c484bf 8b21e98c 8 abc38000018010dd800001800001801b748982518910dd8910dd893e808830fd01000189bb348900000110dd8010dd80825180000280000180fd0901000201fd090100020130fd01000101000001000101000001000001000080
@./src/mend
=Mender_add#09b02951 335e14d8 256 10dd800001011b7401abc301000101bb340100010100010100018000029810dd8e630e98cb10981b74984de0983e8090253e90000190cb1098000297585b93000198bb34982a3280
=Mender_add_fitting#77c280b3 84b6111c 1048576 0001801b7489e660890002895c3f89619e895f7b88ed148889d288f9e580
=Mender_allocate#48382b90 530588f9 524288 294f805f7b7c7b88801b7480a3b88030ca76000178770d795f7b790001803be87900027800017875c2808251722a326943af7200018010dd80585b76000080
=Mender_free#b923959c 24b8c2a0 262144 294f805f7b7a7b88801b747fa3b87f30ca77000178770d7a5f7b7a000180d2607a00007aabc38000000155f58030fd7f2a327c
=Mender_free_obstacles#e00791b3 c9265b5d 4096 585b801b748210dd80585b80585b01bb3480000080
=Mender_invent_block#8191a05c 4ea47d39 262144 10dd80000174abc38010dd7f000274825101585b012a32012a327f00007c
=Mender_invent_free#224eeb79 62aef67a 4096 30fd80
=Mender_record#51e541ed 4f99c18e 262144 2a3280
=Mender_release#6477bc63 864402c3 256 0001801b748293a282f0807b00018210dd820002829a2282abc38081eb8000000143af801b74930001936e69933f7e78cce393000080
=Mender_settle#f63efaef b0f59043 1048576 0d74809e0e7e9e0e7c94977bb2a980000001
=need_to_free#104c0abc 00000000 4096 000080
=why_not_freeable#c4d7acf1 0230f5dd 65536 10dd8000016900018010dd80000269000001000069000080
@./src/merge
=Run_after#61ff4aa5 2b55f32c 131072 7a2580
=Run_first_time#eff38500 c01fcfc0 262144 109f80
=Run_last_time#adf22cd8 74516b6b 131072 89c380
=Run_until#1381c49e 43752aef 131072 587e80
=Sorter_sort#3d6088fa ba04b732 16384 af40800001771b74796e12771b748bdf2b8b3f7e770000771b7480725d780001801b748512fd84909d8000df80c5a080cb1080cb1080c78a8054b3801b7401cb1001d029018cd101090301bb3401000101f080010001801b7401cb1001d029018cd101090301bb340100010110dd01f08001bb3401aaff80725d8043af800000010001011b74010001011b740171a7013f7e01000280585b010002800001801b7480cb1001cdcb01000101000201000101bb3401000180000280585b780001801b7494bb3494000080
=Ties_interleave#eeefae9b 10410e2a 8192 72b08000007a10dd8010dd80000080000171cb107510dd75a256730001741b7475bb34730001711b7475a311741b7474533401377601000101cb10741b747400010100017410dd7410dd01253e01c93b741b7476e66075be1374bb3475bb3474585b711b7475904175000071
=Ties_settle#a25140ac 33e2d1a8 1024 0001801b74945cbb94bb3494bb3486cb10861b748600018600017310dd8610dd86bb347736e386000194000080
=Ties_thread#88189f76 139a3962 16384 280480
=count_rows#3403398a 14065775 131072 0001801b7490a1bd90000080
=count_until#516baa7b 347f7e62 131072 00018093a28a34a28abb348a1b74849dac84bb3484000080
=deal#a17b14c8 d387c0ef 16384 0001801b74853e80841b7484bccc84bb34840001801b749381de93bb34930001801b748555b384000080
=end_of_slice#239fbeeb ca22be47 16384 0001801b7486cb1086a95d841b74851b7485cb318437767e000184bb3486000080
=list_origins#e916c66d 5db33506 256 0001801b748cc15e8c585b801b748cfbe18c725d8ce3e88c000080
=merge#ab6ea45f fa03c8df 256 0001801b748a90418a000280585b8000017a43af801b748c62478c5cbb8c3e8087c26f73fe588c43af87bb348c0001801b748ceddc8cfe5880725d7e10dd800001801b748b21e48b0001801b748b90b58b0001801b748beddc8b81eb801b748beddc8b8d9980585b7a1b74800001011b7401000201cdcb017d97018e5201000101bb3401000101000101585b801b7480bb3473cb1080000180585b01000080
=merge_runs#cf33f127 2cf7a852 512 0001801b748ca3b88c1b7489000188bb3489bb348c000180cb108910dd89a3b8890001851b7489bb34890001801b7485f49a8500018010dd8b000080585b8b1b7491000191cb10921b748fb17e8fa3118f00018fbb349100018b1b74911b7491bb349110dd8b00018bbb34831b7488acf68700018300018b1b7490eddc8f2d408b
=parts_in_view#8ae0c2a2 61e1dfe8 256 0001801b748a00018a1b748d3e808d10dd8d585b8ae72a8d000289bb348cbb348a000080
=place_rows#b74b698c a855b314 131072 0001801b74908c3290000080
=search_until#a743ffb0 2cf82c55 32768 10dd8012168000007fd15a7d00007b00017a1b74813c218137767f00018100007a
=starts_with_gap#87749b1f 673fd42f 8192 1b7480585b805c256a00028028d16a000080
=straighten#0f50e047 a0172240 16384 95b8801b7494cb109400019400018c1b748e54c88ef0808c76518c000001bb3494000080
@./src/merger
=Merger_correct_clocks#2b93b1e7 542af8e1 256 3e808075c280585b805192803e807d563e723e808000008082517b3e807b0001012a327b00016f10dd6f000001dc056f
=Merger_next_batch#0cb5175d 0845265d 256 75c28000007a56cc80cb1080cb1080cb1080baff801b7401a0d001dbd301000180585b801b748ac6418a30fd80
=Merger_unreported_offsets#e5409637 f6d1061e 256 0001801b748a9e658a8d268a10dd8ad5818600017e000186bb348a000080
@./src/order
=Diagnosis_next_blur#76d18340 147eb1b5 262144 00028010dd7f10dd73cdcb6300017f000280e7bf6d00028000006d5c5180
=Orderer_blame_later_gap#4f0d79fc 0394411d 65536 d15a80fbf77082516f000069a83b6f1b74813e80812a3201bb348100006f000080
=Orderer_blame_older_gap#bd4e0226 33ee6e29 65536 0001801b748011478043af741b747aa2567aabc378000178f080013e80783e8001000001bb347aabc374bb3474000080
=Orderer_cause#b53f232a 6aed2e38 262144 abc380000178f08080e84580
=Orderer_compare_with_settling#73fae58c 3b730673 262144 1b7480f0808000016cabc380585b80000101000080
=Orderer_diagnose#b3394dce e1aa0827 262144 3e808074797f000280585b7f3e80808e527f45df80000273000273000173585b6d9c327300016d000173000073000080
=Orderer_dry_run#1565dad3 9fd2512f 256 585b80abc39455f594fe5894585b949eb09474de8954de019d4d899eb089000194000080
=Orderer_looks_lost#1b69109e aed3f5d0 262144 10dd803e808010dd80000001abc38010dd75fb8072000075000080000075
=Orderer_order#3b43be27 6093584c 256 c628801b749054c89000018000017810dd80000180000178000180abc392630e9230fd80
=Orderer_repair#c61b2792 f2ddcbb8 512 1b7480744580
=Orderer_settle#47c13d39 3e667a86 131072 fd0980585b703e80800000700002803e807e3e807e000101585b7e00017e000280e98d80000080
=Orderer_stamped#a51f9f51 0cf1aa4b 256 8286801b749546b795ba8a801b7495708d95121695585b8e585b95000195000195585b801b7480d15a80abc380000101585b80cb1080585b01bb34730001801b7480e43b8000018000010110dd80abc380000101585b800001800001801b748ebb348e2a3280
=Orderer_stretch_gap#5c72a6a8 6e76894c 65536 825180d1d301cb100170f6013e8001000001f426801b74853e80858251013e8001000001bb3485000080
=blur_reach#3325efa3 32bdeeb1 524288 978380
=last_resort#e305ae83 06659f10 131072 00028000007e00007e
=likely_reach#927c5789 3f13b9da 65536 7ec380
=reach_on#2cff3b7b 998638da 512 000480000080000074000001
@./src/page
=Page_add#6ca45a89 74653d47 262144 0ea480
=Page_add_rows#de34d1c9 9fdedbce 262144 000180cb10831b74831b748118be81e4cf01c64181000181000080
=Page_add_usual_rows#e4998a9e a74468c2 262144 877480913a72e50280
=Page_flush#059a6788 3a669bf2 1024 abc38000018000010110dd802a3280000001
=Page_make_room#78d0f4d5 7e36943e 524288 34508084226a725d6a00016a000080
=Page_text#43ea4e58 826fa891 524288 f12980
=Stem_of#ec2bb0cd b1495e10 262144 ea7380585b751b5380ccbc80
=put_phrases#5a6ea247 4e283139 256 e77780725d7a0001801b749ba4269bfa6199269a936dac99fa6199269a0171fc995b209b000080
=put_rows#b072df94 6c5b50f0 262144 0001801b748ca8ac8ceef08ceef08ccb108c9f828c00007c00007f
@./src/piece
=Digits_where#5107612d ab021bcf 2097152 cb1080cdcb80000080
=Parser_add_line#955d303d 627b3f16 2097152 000480bb34011b7479f08079000169f5787910dd791b740186760100010110dd0110dd01585b01ba8a7900007930fd80000001
=Parser_add_row#309be335 34f4bfb5 2097152 cb1080121680000179f2f980
=Parser_add_usual_lines#44095b7d 9d9c46c9 2097152 d89c80
=Parser_end_piece#6bcc2384 43752aef 4096 587e80
=Parser_has_room#0e330024 7d28d160 2097152 1b7480c7c680000001
=Parser_last_time#1d2e4168 05182d61 4194304 10dd8000006c901080
=Parser_learn#56a1f8f4 2357251d 2097152 93a280cb1080cb108000018000017010dd8010dd801b748057ce8000010100028046ba8034508057ce80000101000280c64180bb345f0001013e808000018000010110dd8070f6801b74801b748096aa80000001000001000070
=Parser_parse#cfe8d7e8 a40bc504 4096 0001801b749210dd92585b92cb10921b74927d9792000166000292585b66abc39200019200010112e392fd0992abc3920001920001820001923bfc92b684012a3280
=Piece_size#66c1201b 00000000 524288 000080
=usual_lines#6f9ad080 20c74dbd 2097152 e3ae801b748654c8860000703f7e861b749010dd9038b986e04090388b86cb1086000075728c861b748654c886bb34861b7490a3b89038b98ce04090a0e6860001861b7490a3b89038b98ee04090388b8600007eff348600010192ac8610dd86ec0d86000001b7668600000100007e000054
@./src/pipeline
=Deliveries__Deliveries_handle#1000846b 4f99c18e 32768 2a3280
=Deliveries__handle#886ae922 4f99c18e 32768 2a3280
=Deliveries__handle#bbb1721d 4f99c18e 32768 2a3280
=Inboxes_add#72930f40 36a09382 4096 f5d080000101dbd3801b74802273660001801b748236e380000180000080000001
=Inboxes_next#3021ffa1 d58553c7 4096 0001809e65838e528110dd81000001000281585b7f585b7f10dd81585b8010dd7f00027f585b7f00018110dd0110dd01000001000001abc380b2a980000074
=Sheets__Sheets_handle#921438f6 4f99c18e 1024 2a3280
=Sheets__handle#11891a3b 4f99c18e 1024 2a3280
=Sheets__handle#e1381be2 4f99c18e 1024 2a3280
=Steps__Steps_handle#5b2dd216 4f99c18e 1024 2a3280
=Steps__handle#79b58925 4f99c18e 1024 2a3280
=Steps__handle#db0f11a3 4f99c18e 1024 2a3280
=Transcripts__Transcripts_handle#d7aacc27 4f99c18e 8192 2a3280
=Transcripts__handle#3d91a5af 4f99c18e 8192 2a3280
=Transcripts__handle#6c1deef3 4f99c18e 8192 2a3280
=Wishes__Wishes_handle#a7ea87d5 4f99c18e 16384 2a3280
=Wishes__handle#0fb73085 4f99c18e 16384 2a3280
=Wishes__handle#13edd496 4f99c18e 16384 2a3280
=deliveries#f2603220 4f99c18e 32768 2a3280
=mend#10b9aa34 e18b0d10 256 0001801b7481c6417efd098010dd7b585b74dbd3801b748022737b0001801b748236e380000080
=mend_events#bd682dad e35b2b45 8 43af80abc38b10dd8b00018babc394585b94dbd38b1b748b22738500018b1b748d36e38b10dd8b0001823e808a00018b00000110dd8010dd012a320110dd8010dd0110dd8030fd8010dd01000001000001
=order_events#1792d3d3 ad6fcd19 8 ba8a8000028b04ab80abc38b95f48b585b8b7e348b3e808b000001585b8b00020100010100020100010100010100010110dd01a3110110dd010001013e8001585b0100010100000110dd01000001000001
=read_logs#6062be00 4e7fe001 8 0001801b7488abc38800018800010110dd88bb3488ba8a0100018010dd80ba8a801b7488c64188585b801b7488c64188c641801b7495585b9500018a10dd95585b8a585b9510dd9510dd9381eb8b10dd9510dd939e659310dd9510dd9200019210dd9310dd93000193abc394000194585b0110dd9425f8944e74940002943e80942a320100010175de940001952a32012a320110dd802a328000000130fd01
=sheets#dc44b880 4f99c18e 1024 2a3280
=steps#3ec05ebd 4f99c18e 1024 2a3280
=transcripts#e4e1c7cb 4f99c18e 8192 2a3280
=wishes#12f4fc87 4f99c18e 16384 2a3280
=write_sheets#9b82fa56 8543c70b 8 585b80abc38b10dd8b00018a1b748da3b88b000001abc38beddc8b000001abc38a00018a1b748d10dd8b10dd8b00018b00010110dd8b00018bbb348b00000100018a00000110dd8010dd80a3b88000000100008010dd0110dd012a320110dd0110dd012a3201000001
@./src/places
=Places_reset#4f06bc49 82418766 256 dd7a80725d800df880
@./src/plots
=Plots_join#d1f4187f ca6545c2 524288 a41c801b7480cdcb80000280ea11801b74807ffb80000001
=Plots_split#a498035f ca715f6b 524288 e660801b748054c880000001cad98000017edbb580aebd80000001
@./src/registry
=Registry_double_hints#d9388d58 17c8a108 32 70f680c46b801b749ba8af9b000080000001
=Registry_make_plot#bbbf610d 82c12649 1048576 e814800000011b7480585b800001805de0800832010000014f3901000080
=Registry_plot_at#ed2312be c6fdcb03 1048576 ba8a80abc380000080000001
=Registry_search_and_play#4df59498 3d2cc0c7 1048576 35d580585b6510dd80b1df80585b7510dd80619e801b7480cb1080a3b880a507807a1a800001019e1180000101000080000001
=Registry_split#519456e2 249ee7ae 524288 1b7480f0807e00017e10dd8000017efc727e269b80585b64000080
=Registry_sweep#990ed050 7a5e07f1 64 ba8a80abc39c10dd9c5de09c585b99585b9a00019c000080
@./src/rehearsal
=Rehearsal_call#91d672d2 4f99c18e 16777216 2a3280
=Rehearsal_cause#e8bb9f41 d6b07a95 262144 abc3801b747600006f2a3276abc380000175585b80000080
=Rehearsal_first_time_after#89843a03 af2df8c5 256 0f35801b7495436095d15a802a3280bb3495000001
=Rehearsal_gap_turns#76b5506a b4a98213 256 0001801b7496c64196000080
=Rehearsal_has_gap_since#6ed4d647 d10e0c6d 524288 1b7480abc37b0f0b7700017b000080
=Rehearsal_head#6b60bfa3 1c8e80d9 1048576 10dd8012165f725d5f12165f725d5d585b5f1b74828a2282585b809f8c82fc7281000080
=Rehearsal_id_at#f650de85 b735604d 262144 6c3f80
=Rehearsal_is_alloc#827a5241 2f671a1d 8388608 1a7080
=Rehearsal_is_at_own_address#542be1db 2f671a1d 524288 1a7080
=Rehearsal_is_played#7a892b47 55b4f45a 8388608 ae8f80
=Rehearsal_is_race#a2ef3803 c5d690d9 2097152 2326802d0d7e00007e
=Rehearsal_last_gap_end#7cd58fd1 18f5bbe9 131072 1b7480f0807b00017f000080
=Rehearsal_last_move#4a0797fa 001c4b6b 32768 fbf780f57880000073000080
=Rehearsal_load#37bf569f 1fc56670 256 abc38080788000017712ce801b7493dffb93585b801b7499572599000080
=Rehearsal_misfit#50b7c18b 220f3a8e 524288 75c280abc378000178000001abc380000080abc301baeb01000001
=Rehearsal_opens_gap#e1d918e1 62aef67a 2097152 30fd80
=Rehearsal_partners#7fd6e815 52c48956 4096 585b801b748c82518c82518c00018a1b748eabc38e000189bb348d00018600028a585b86bb348c000080
=Rehearsal_play#4e88ff41 4d6d3746 2097152 10dd80585b7a10dd803e808010dd7d00007babc37f00017b3c3b7f00017a00027f3e807fba8a7c00007f
=Rehearsal_play_quickly#7295d9fc b61aaf1f 262144 00018010dd80e8aa801b7480a95d801b748888b88800017fbb348800017a10dd8000017f00017abb34800478801b747a10dd7a000080
=Rehearsal_play_until_misfit#e051946c 8c99909a 262144 0001801b748210dd82cb10823e8082585b8010dd823e80823e8082bb348000008000006d
=Rehearsal_previous_use#57e2b015 1ba1ba08 262144 d15a80000001abc3800001753e8076000075abc36c00016c000001000080
=Rehearsal_races_lost#afbf4d9d afb09ece 1024 31c28000000110dd899dac89702789a25687000186585b89000080
=Rehearsal_rewind#aa3a00f4 d7e83885 65536 cb108000007310dd80a95d801b7489ffbe88585b801b7483c06d831b7482f080820001010001821b7483c06d8275c2821b7480f080800001010001801b7482f08082000101000182000080
=Rehearsal_rivals#4e6fc5c9 52a6535f 4096 c25680
=Rehearsal_set_in_gap#098d74a3 c210098d 524288 9f6e80
=Rehearsal_size#fd469d7c 4f99c18e 65536 2a3280
=Rehearsal_spare_between#bceb317b d881e2dd 524288 0001801b748682518546ba8510dd8300018310dd8510dd75000174cb108593a2831b7483585b8300028300018310dd8510dd7770f67746ba77bb348510dd8010dd75000073cb107310dd730000013e8073585b72000273000164000173000073000080
=Rehearsal_spare_partner#94a8306c 3a06ae27 524288 75c2802a32802a3201
=Rehearsal_take_turn#4be1ce42 1f86b671 2097152 1e9280909d7c15d77c4ec47c15d77c04767c00015e10307c537b7c000001000001000001000001f9e580
=Rehearsal_thread#98e2b68d 4f99c18e 16777216 2a3280
=Rehearsal_ties_with_next_use#e61b6910 24e7892c 262144 121680a2567713186d000180000080
=Rehearsal_time#002466f6 4f99c18e 1024 2a3280
=Rehearsal_turn#6855759a 640afad8 524288 1b74800000723e80803f5280000073
=Rehearsal_uses_to_come#d140e89e 2f39e0c0 1048576 10dd80585b8010dd861b7485a3b8853e8085000185585b85000080000001
@./src/repair
=Search_is_waiting#4517df6b 4f99c18e 1048576 2a3280
=Search_manner_of#358c8a78 0666b72e 32768 10dd8010dd0100000110dd800000730001801b748e10dd8e00017bbb348e00017f10dd8010dd7b00007600007aabc37f23267900007900007f
=Search_play#c8bd7e83 e1f4ca84 1048576 81eb801b748510dd853e8074000073bb3485b9a48091b5779eb0771b7480f0808000010100008043af711b7476000275782b73bb0171000175000275000170bb347500016e10dd7100017000016e10dd713e807000016f00016f1b747510dd75585b73000275585b75bb347500016f1b7471c6416e00006f
=Search_pull#9cc32bc5 61f684f3 262144 0001803e808500008075c2843e8084000078
=Search_reversals#8b0b11de ea6f0bbc 4096 585b801b7481bb347f3e8080abc301d1d3013e8001da43011b74013e8001000101bb3401000101000080
=Search_run#6bbd81d1 f47ff27e 4096 0001801b74850001843e8088585b87bb34840001801b748cc06d8c00007d2a327f
=Search_suggest#a9845c5e 2118464f 16384 a1fe801b5f7b00017f1b74801b7480585b805c2501000280000001ffda80
=Search_undo_one#3a3ed099 e8e4e564 32768 5e0980
=is_cheaper#1dcc7845 580693b2 65536 c7c680
=repair#6cc916b7 957a1d0b 512 43af80cb1086abc3853e8085000080585b8500016d0001791b748a6bb18a000001000079
@./src/report
=Report_add#cb7424ee 2ae47fc6 524288 3e808010dd8000007d3e807f585b0100057f585b7710dd7d00017d000173869a7d43af7a00007f0000012a3201
=Report_add_rows#4ee14b97 5bca1d75 262144 3e80807e2880609b01
=Report_doubt#4b58eba0 9f74faf4 262144 942a80
=Report_explain#8a352f26 6dfc0ac3 65536 0006802a326f2a32012a32692a3201000080000001
=Report_hear#6be2575a 4f99c18e 4096 2a3280
=Report_place#7794dd52 3c3980c7 524288 ce7f80
=Report_sheet_of#1ffea410 d017ade9 256 ba8a80cb10961b7496000196000186cb10961b7496000195000191821896cb1093cb1093ffa19300000100000110dd96b2a98010dd96c641937bd29400019416fb94000196
=Totals_count#2a47878b 72fbcfbf 262144 00058081eb01495b7981eb7f81eb7c000080000001
@./src/search
=Attempt_sequels#d15905cf d8999b4b 8192 00028011d4701b74800000011b7480167680000201585b01000101000080
=Attempt_then#cac81bbb ea0621ff 8192 b2a980
=cure_due_spots#225ebb85 201df1b4 8192 66c180abc3835ad2831b748cdaf18c000181bb348c0001820002833e808281eb7f1b7482cb108200007143af82000080000077
=cure_likely_spots#8f22d339 4a74e975 32 000280585b801b7487c64187585b801b7487174f870001018e7187000287000186bb3487121680dbd3801b74860001861b748aabc3891b7488000182bb3488bb3489cb108697ed860001801b7487c641870000802a327a
=cure_spots#c5a01dcc 33b280aa 64 585b801b7497b21d97253e97bb34970001801b74888e5288bb348810dd80000180bb34751b7497cedf970001751b74803e807c00007c585b7f1b748710df87585b7f1b748dabc38d174f8dabc38d67458d1b748fc6418d00018d00018d00007f
=cure_together#f05a3fa0 31bf8293 32 585b80d9e586cb108610dd86fcdf8097ed86
=cures_of#9b93123b 91ba8239 32768 585b801b748310dd810002814e747100018100028100017cbb34810001801b7481bb347c8249801b74830001821b748aee128a00018abb348ac6418200028010dd013e800143af01000080
=is_sooner#a156a9e1 1c30c052 65536 1b748010dd801b748010dd801b747f10dd7f7d977f00017f00017f000180000180000180000080
=seconded#b54d69fa 99760687 512 10dd8010dd7fd15a7d00007d7c327d00007b00007a00007d
=take_plain_cures#d5480a87 a4ca353c 128 585b801b749e3e809ed15a94cdcb94747994bb349e0001801b749ec6419e0001801b7487abc387585b871b748a10dd89000188bb348910dd87c2c285000285abc385000181b2a581000181988c011b7401da2501585b01585b810001850001870001809daa80
=try_to_cure#a01158a1 20204902 8192 0001801b7484c64183abc380000177585b80000080
=try_without_excuse#f1c4e480 e3203049 1024 e1bc80
@./src/sheet
=Sheet_add#f3c57b40 f74f1a53 524288 3e808010dd8010dd8000007e30fd7e000001
=Sheet_add_rows#712395d5 65965512 262144 3e8080000080000001
=Sheet_print#67d83bd0 f2b19561 256 43af801b7496000396708694708693d15a96abc384000184000001bb3496000001000080
=write_action#3d113759 15c787c5 524288 00048043af7f585b7b000101000080000001
=write_event#7cb3ac72 c24179f1 262144 a9188000018000017a000101000080000001
@./src/skew
=Skew_offsets#c8c1c15d ce327b48 32 cb108010dd01000001000001abc38010dd803e807f000001a341806183801b748bcd008bc53980cb10809fea7fabc38000018000017610dd8010dd8000027610dd013e800122b10110dd80585b7600018010dd8000018000017610dd8010dd7600017400017400017610dd8010dd8000018010dd0100010100018046ba8010dd80cb10740001740001801b7480c15e01000080000076000001
=Skew_tick#b14a4dee d0cc2ee9 256 1b7480f0800110dd805e146f00018000018010dd8010dd714e74010001711b748074797b2a3280
@./src/solver
=centered#4204109d d84a4964 32 0001801b749ac6419a0001801b748b7a808b3e3a8400018abb348b000080
=cure_in_passes#fef0ac22 34b2dbc2 64 585b801b748268dd820001820001821b748c00028c00018200018cbb348c3e808210dd81fd0980000080585b01000180bb3480000074
=solve#668b95f6 ee82ade2 32 0001801b748b27898b75c2807d97805b3c80412e01ffa1801b74989f8c98bb3498bb3498000280f0807a93d8801b748babc38b3e808b00018b00010110dd8bbb348b00000100000142c980
@./src/spans
=Spans_add#ffe8f033 a4d46521 1048576 825180000001121680585b01824c806f9480000001
=Spans_double_hints#07f0d6a5 aa7fb010 64 70f680c46b801b74850001841b74920001921b749c99da9cbb3492bb3484000080000001
=Spans_double_hints#c019a5b0 aa7fb010 64 70f680c46b801b74850001851b74930001931b749c99da9cbb3493bb3485000080000001
=Spans_each_overlapping#43e5ddf0 cefc8668 2048 000180abc3803e8080585b8010dd80cb1001f08001000080000001
=Spans_each_overlapping#9b1fa9d7 3cc1ff09 4096 000180abc380000280825180000180000176253e80000101000280cb1080f08001000080000001
=Spans_fence#36f754f0 2c9a54af 1048576 6ff380
=Spans_fence#8868fc94 2c9a54af 1048576 6ff380
=Spans_make_room#265fe6b5 5c09afd6 1048576 aaff80585b63547680000080f578761fdf76000276f2d775cb1076f9f97680b176000076cb1068f9f968a91568000001000001000001000001
=Spans_make_room#77e652e6 5c09afd6 1048576 aaff80585b64547680000080f578761fdf75000276f2d775cb1076f9f97680b176000076cb1068f9f968a91568000001000001000001000001
=Spans_overlapping#d39cbdb1 88901f8c 262144 619e805f7b77909d7600007630fd80
=Spans_overlapping#f156ef9d 88901f8c 65536 619e805f7b7d909d7700007730fd80
=Spans_overwrite#297d1ab7 194df857 524288 7027802a325c0001801b748070fe801c83760000731b74804a4072000101abc3720001010001720001801b7480c64174ffce8054c8720001720001720001801b748263c680d07880cdcb80000001988c72bb34802a3280
=Spans_overwrite#38080582 80b09f7f 262144 7027802a32010001801b748070fe80c06d780000011b74804a4078000101abc3780001750001780001801b7480c64178ffce8054c8010001010001010001801b748263c680d07880cdcb80000001988c78bb34802a3280
=Spans_place_after#82bab878 eb8e2374 2097152 0001801b7485c34284988c801b7486c34286988c801b7488139288000080
=Spans_place_after#b41bfd46 eb8e2374 2097152 0001801b7485c34284988c801b7486c34286988c801b7489139289000080
=Spans_reaching#64d46993 ef258ac9 1048576 10dd80d15a620000621b7480000180f9a701f71180000072000080
=Spans_reaching#6d4d7d97 ef258ac9 262144 10dd80d15a7c00007c1b747f00017ff9a760f7117f00006100007f
=Spans_remove#492d2b1b 67246eeb 256 abc3803b9180000001af4a80585b012a3280
=Spans_retain#66f9e6c9 33416fa1 8 0001801b74890001891b74970001971b74a128bea100019c585ba0bb34a1bb3497bb348900018010dd8600018010308510dd86585b8510dd8000017d0001801b74869041852a3280
=Spans_retain#6e4d9be9 648e1b0d 2 0001801b748d00018d1b749b00019b1b74a45c3fa47d97a30002a40001a1585ba3bb34a4bb349bbb348d00018010dd8a00018010308a10dd8a585b8a10dd8000017f0001801b748a90418a2a3280
=Spans_span#72fcfbf3 d46542e1 1048576 321180
=Spans_span#9c70b621 d46542e1 1048576 321180
=Spans_store#60ab2dfa 7e7da38c 1048576 1b7480f0807600018010dd80000176fc7280cad980000180403976ad6780
=Spans_store#a69ad08e 7e7da38c 1048576 1b7480f0807e00017e10dd8000017efc727ecad98000017e40397ead6780
=Spans_vacate#573acac6 66cf146b 524288 a13280000180871c80
=Spans_vacate#63403683 66cf146b 524288 a13280000180871c80
=part_above#01895e31 527ba7cf 16384 cb108000007ff9e57c
=part_below#5393b497 cf9a9ed1 16384 cb108000008042c901
=shelf_of#1479c01c 18f94231 128 00018010dd8e00018010308e10dd8e00018e0001801b748e90418e000080
@./src/spares
=Cover_add#aee1b6b8 5563e233 4194304 1b7480585b75000080
=Cover_take_all#47352c08 4f99c18e 131072 2a3280
=Zone_contains#7cbabc8c 5dbfdfce 67108864 321780c7c67e00007e
=Zone_exits#8c2c0011 d6d2cc1d 4096 1b5f801b74830b6f82000182bb3482000080
=Zone_of#d8d2a1f2 6469ba4e 1048576 1b74802a32753f9e80
=avoid#4afb4a9f b36aa475 16 43af801b74ad1b74adc06dad0af3911b7493daf192000190bb349100018e0002913e808e0002911b749000019100000146baad0002820001ad0001ad10dd80000080000079
=is_pooled#b0a7d590 014e1319 262144 0001801b748270f6801b747a00017a00018010dd80253e7a8e52800002800001771b7478533475377670000175cb10771b747710dd74000173000170000175253e77c3c780c7c680
=joined#5492b8f4 523ed562 131072 1b748000017f1b748c00028c000101bb348c00017f00017f585b801b748c1b748cf5788c10dd8c1b748c725d8800018bbb348c000080
=keep_spares_apart#9532c430 9f56fb82 16 585b801b749d3e809d000101bb349d0001800002800000010001801b749d12169d585b9400019d10dd9d00019400019dbb349d0001801b7494c6419470d9801b748ac6418a0001801b748a27898aabc3800001801b74800001801b7495c6419510dd8082517cbb347c0001010001801b748aabc38a3e808a00018a00010110dd8abb348a00000100000100008000007a
=longest_of#85b7522e eb7a1ea2 16384 a5f8800001801b748c2b1f8c000101bb348c0001800001800160800001801b748c00028c000101bb348c0001800001802a3280
=missed_zones#37619575 80a76c54 16384 585b801b748bcf7d8b000167bb348b000080
=spells_of#d29e4054 e5bf480e 16384 0001801b7484988c841b748e9f8c8ef0808c253e8e1b748f53348c37768b00018ccb108e1b748e10dd8900017e00018900018d10dd8e00017e00028e000280f0807ebb347dcb10801b747f00017e00017d10dd8010dd7e000280f0807e00027dc93b7d00017d00018000028e1d618c00018cdd078cbb348ebb3484000080
=take_widest#c040e887 2f6aee9c 1024 0001801b748bc6418b2a3280
=widest#e7fc19f0 c7315d7e 1024 1b74800001801b74972b1f97000101bb34970001800001801d6980
=zones_of#948fdc11 f99e37d1 512 585b801b74950001951b749b53349a37769800019a0001951b749b8ea29a37769800019aa95d951b74970001961b74a0d597a01b74a48ea2a43776a20001a470f6a01b74a01b74a0cdcb9f00019a0002a0585b9bbb34a0a61296585b811b749810df98000181bb3496bb34952a3280
@./src/spot
=Clash_is_own_doing#105d4d89 036effec 2097152 10dd8000017300018010dd80253e73000080
=Clash_suspects#7c9fa998 7ee7b126 131072 10dd801b747b585b7b5c250100027b00017b00017b000080
=Series_is_alloc#3875626c a601abba 67108864 663a80
=Spot_bridge#0de72112 a6ff84b6 8388608 10dd8000008010dd7375c27310dd720001720001731b7476533474377672000174cb10731b747310dd7200017000017000017010dd7300027039186e39186ee1557000007200000100006c
=Spot_first_clash#6c1661bc 4f99c18e 4194304 2a3280
=Spot_first_not_before#905db1a4 4bd76bec 4194304 ab0d801b7485af2084bb3483bb34841b748000017d1b7482c9fb8237768000018200017df9e580
=Spot_is_excused#36e27ea1 8c3b610b 4194304 10dd800001801b748053346e37766a00016ecb10801b748010dd6c00016900016b00018010dd803e8069000069abc380d15a7200007110dd80f39177585b6f00017730fd77000080
=Spot_is_orphan#c6acd7cc fd7f5fa9 4194304 0001801b74829e6580bb3480000176000180000080
=Spot_leap#79c9e713 d9219030 1024 2472801b7489114389bb3489585b801b7487dee787f080879f7e80
=Spot_likely_cures#62244abe b4f798af 262144 abc380a3b880abc3800b6f70000170000180000080
=Spot_new#7ffd19b9 2b2d1079 524288 0001801b74821b7481f5787d000171000181bb3481000080
=Spot_play#33ff16e5 7edc49f0 262144 0001801b74839e6581000181f39101000101988c0100010121e481585b802061821b7485cb10841b7482000182bb34841b748200007e10dd8100016a1b746df5786d4e746b00016a00026d00016a00010110dd6a00016a00016ad5818110dd7ea3b87d10dd7d000173f3917d00017c988c7a00017dabc37d00017cf39179000169988c79000179b0287d00017e3e807ffe657f00017e15837ae7d07f00017eeffa7a000172f3917a000170988c7a00017a43af7a00017f10dd7e00017ef3916d000101988c6d00016dabc37e10dd6f00016af3916f000166988c6f00016f585b6f00017e2a327e
=Spot_play#b6884e97 3a22f134 2097152 0001801b74829e6580000180f39101000101988c0100010121e480585b802061811b7484cb10821b7481000181bb34821b748100007810dd800001681b746af5786a4e746900016700026a00016800010110dd68000168000168d5818010dd7ca3b87b10dd7b000171f3917a00017a988c7600017aabc37b00017af39176000166988c76000176522d7b00017c3e8080fe657c00017b158377e7d07c00017beffa77000170f3917700016c988c7700017743af7700017c10dd80000180f3916c000160988c6c00016cabc38010dd7300016af39173000172988c6f000173585b730001802a3280
=Spot_play#d5b05765 6923de1d 4194304 0001801b74839e6582000182f39101000101988c0100010121e482585b802061831b748bcb108b1b7487000187bb348b1b748300007e10dd8200016f1b7476f578764e747000017600027600016e00016b10dd6f00016e00016fd5818210dd81a3b88110dd81000174f3918100017e988c80000181abc38100017ef3917f00016c988c7f00017f585b813e807efe658100017e158380e7d08100017eeffa80000170f39180000172988c8000018043af8000018110dd7e00017ef39175000169988c75000175abc37e10dd77000173f3917600016a988c76000176585b7700017e2a327e
=Spot_run_of#8b1e74d4 6ea44512 2048 0001801b748310dd83000180bb348100010110dd80000080000001
=Spot_series_at#334b956c 2e495f2e 524288 0001801b74838ea28237767e000182cacd80
=Spot_slide#b36f5ad3 d6071ff6 32768 988c80abc38430a684000183000180585b841b748c10dd8c00018abb348c10dd8400017e585b841b748a3e808a00028acdcb017d978a00028a000289bb348a00018410dd8410dd8400018300018010dd8410dd8300018130f78410dd8410dd76585b687479760002845fd4763e808400017600028410dd8400018300018010dd84253e830001841b74841b748400007d00018410dd7e10dd7e1b747e00017d00017600007e00006b00007b
=Spot_thread_count#ebe91d5d 00000000 1048576 000080
=Spot_threads#88aa89c5 320fb825 262144 0001801b7483bb3481000080
=Spot_unlikely_cures#cb3b8776 e966f34d 32768 10dd8000017f1b748810dd88d9a3881b7488c4e8861b7486bb34628e528610dd6d10dd86000176f39186000184988c83000186585b86bb346d00018510dd88585b86bb348800007f00007d
=Spot_use#8c3f9307 a4135849 524288 abc38000017ff3917d000179988c7c00017d2a3280
=Spot_use_count#26e97f79 1eaa6ea9 524288 1b74802d7280000001
=Spot_waits#9566dd02 2140ae5f 1048576 bb34801b748410dd8490f6831b7484c4e8841b7484bb34638e528410dd8210dd82000174f3918200017d988c82000182585b82bb348200017f10dd83585b82bb3484000080
=before#27678c6d 9b5f88ef 4194304 0fc080
=can_clash#d0d22966 8083254c 524288 1b74801b748000018000010110dd80253e80000180000080
=corrected#f831606d 28221d24 16777216 73af80
@./src/touches
=Streak_ends_with_alloc#96703ab1 a601abba 1048576 663a80
=Touches_at_addresses#472b9167 82adfda4 64 0001801b749babc39ba3b89b75c29b43af9b00018c00019bbb349b000080
=Touches_count_losses#1187da79 d045ac3d 32 0001801b749a09b59a1b749bd472973fd38d5e348c00018dbb3497bb349ad80380
=Touches_edge#ba52ad96 7e11ee7b 524288 dd2c80000180000280f0807abb3480cb10801b748010dd7a000277585b75585b7500017700028000028000027ca95d7a1b747ae76b787d977800027800017800017810dd7a000078000078a95d791b74790002757d9775000275000175bb346900017810dd7900007500007800007f
=Touches_edges#df400112 976f2232 524288 0001801b7482000281abc37a0001783e8081abc3801b5f75bb3481000080
=Touches_of#9905cefc 838d3de8 32 585b801b748b00018b1b748feddc8eeddc8bcb1080ffa1801b748b00018b1b748f00018e1b749fd83b9f00019b6e579d00019dcd499300019300019b95d39fbb348ebb348b585b801b7498f57898585b98000298000198345098725d85dc1b980001801b749b78429b0001801b749b1b749b94059bbb349b0001801b749b12729b157f97f3789befab9b000001c93b801b74987f75980001801b749b93a29b1b749ba7b39b93a29b1b749b7eba9bc6419b702780585b80000080000001
=Touches_streaks_at#444c92f1 455dd3bf 524288 e76180
=scatter#8f68c371 f9f8216a 262144 0001801b748c566b8c000080
=series_of#04632a84 faf4205d 524288 0001801b74821b7481f5787dabc377ce8877abc381bb3481000080
=shows_loss#7858d3ae e7bbf947 131072 10dd80abc37dc7c677000080
=stints_in#e29a2551 1e0f2a20 32 0001801b748b00018b1b749210dd92bb3487bb349200018b1b748f43af8e1b749808259824de983f7e98eddc8ebb348b000080
=tally#e0162d9c a2a16f1c 262144 0001801b748ca83b8c000080
@./src/transcript
=Backlog_add#9be0c3c3 fc963af9 4096 dbd3801b74802273700001801b748236e38010dd80585b74000080
=Backlog_turn_over#8855267e ff1d63da 4096 abc380000180000174000080
=Scribe_add#376110b5 073d0be0 4096 93a28086b98000007410dd80e660704f39011b7480bb3680e12670346d7000000110dd80000180000080000001000001
=Scribe_release#e4b97809 52a0584b 4096 10dd802a3270000080
=Scribe_transcribe#a8963be3 5fd37f8d 4096 0001801b7482c64180000280585b74000080
@./src/uses
=Uses_after#f7b82ad4 375999fd 4194304 244080
=Uses_before#5039d622 375999fd 2097152 244080
=Uses_first_from#42f916b0 18efde6e 1048576 000180abc382cb10801b7480abc301000101000001000080
=Uses_is_one_of_two#7f9631fb 91122cf9 4096 82518010dd801a700110dd8010dd7a1a707a000080
=Uses_link#590ebc9c b853a4c3 256 345080725d791b7480725d80107980
=id_of#1ba316fb 2ae822b7 8388608 10dd8000007c72347f
=link_rows#83baafbe 550ec769 256 0001801b74a33f8ca3000080
@./src/view
=Excerpt_into_batch#f64e3e39 91542b38 256 0001801b748abb348a43af801b748d10df8d000080
=View_call#eb851f0f 498e6809 16777216 609b80
=View_excerpt#40b193dd aee6697f 256 585b801b748a54c88a00018000010110dd8000018093a280000180585b01cb10801b7480c93b80000175657b80
=View_size#94d960d6 00000000 65536 000080
=View_thread#d484f787 3d9736fd 16777216 7e1e80
=View_time#6aefdaac 24ae9639 524288 8aa480
=note_ends#44479b43 de337f72 256 0001801b74a1ae74a1000080
=rows_of#8c84776c b53c6c5f 256 0001801b74a16d8da13d0ca1000001000080
@./src/waiting
=allowance#ebb184dd 2f46e5c6 8192 9565809e657781eb6f792480
=early_threads#f1640575 e66558d5 128 0001801b749cabc39c3e809c00010184509c81eb9b81eb9800019c000194bb349c0001801b748bc4a68bcdcb8b00028b00028b9dac8b61f68500018abb348b000080
=hold_past_horizon#3314a878 879a96bc 64 abc380000078585b801b749dabc39d44d99c10dd9b75c29b988c9b00019c000199bb349d0001801b748a18858a1b747a585b7a00018abb348a2a3280
=hold_suspects#d13a7b9d 9885c833 32 abc380cb108000007a0001801b7498abc3983e8095585b951b7497174f95000101bb3495585b95000195000197bb34980001801b74809e35012a3280
@./src/window
=Offset_where#e27d84fe ab021bcf 4096 cb1080cdcb80000080
=Window_drop#1bbb4bd2 bbfe426d 256 585b801b748a44798a7a9a8abb348a2a3280
=Window_fill#fc291afc d4d5023a 256 585b801b748ab9028abb348a000001585b801b748eabc38e87c58e0ad88ecb108ecb108ebaff8e1b7401a0d001dbd301abc38e93a28ecdcb8e000001000001000001000080
=Window_furthest_behind#866e05bc f0a803ac 32768 0001801b748b00028a7a328a1b748a10dd8a1b746100018400018abb348a000080
=Window_remember_gaps#06267c7a 4987d9ac 256 0001801b749410dd94988c7bbb34940001801b7496c87e967692943e8096585b94bb34968e2d801b749310dd931f69938e5293bb349310dd80000178bb34801b749510dd951f6995cedf95000180000080
=Window_row_count#bdecdffa 7d80f005 256 0001801b748aeddc8acb1080b78280000001
=Window_show#11222f7d a88fedc2 256 0001801b748abb348a30fd80
@sorted/sorted
=Iter_at_most#4e9dc990 4f99c18e 1048576 2a3280
=Iter_descending#8beb7952 00000000 65536 000080
=Iter_descending#a9466ddc 00000000 1048576 000080
=Iter_keep_preceding#917e3c86 429d3cac 1048576 12168000000112168025477d2a327f
=Iter_next_for_Iterator#1c807e2b 34071050 65536 0002802a32802a3201
=Iter_next_for_Iterator#2e1bc0d6 34071050 2097152 0002802a327e2a327e
=Iter_take_first#83fc0526 c1ea02e4 1048576 10dd8010dd7300017310dd8010dd6410dd01000001000064000080
=Iter_take_last#47ce9e4e c28687c1 1048576 10dd8010dd7ff0807f10dd8010dd0110dd0142c90100000142c980
=Iter_take_last#cb9f624d c28687c1 65536 10dd8010dd80f0807610dd8010dd8010dd0142c90100008042c976
=Members_descending#73407aa8 4f99c18e 65536 2a3280
=Members_next_for_Iterator#bca10a76 226fa55c 65536 abc380000076000080
=Pairs_next_for_Iterator#6230108e 226fa55c 1048576 abc380000080000064
=SortedMap_count_one_more#9b212289 527ba7cf 1048576 cb1080000001f9e580
=SortedMap_count_one_more#a70cf2e5 527ba7cf 524288 cb1080000001f9e580
=SortedMap_end_of_last_block#1f1047af 7a6bb2e5 524288 54c88000007f1b747d1b747d77b47d00027d00007d00006d
=SortedMap_end_of_last_block#eba6927b 7a6bb2e5 1048576 54c8800000641b74801b748077b48000028000007f00007c
=SortedMap_find#04394f6d 210c05a6 524288 a3b880585b01585b8010dd801b74803e8080000080000001000001
=SortedMap_is_before_first#050d13cd 08763b8d 524288 10dd8010dd7d3e807d000058000080
=SortedMap_is_before_first#5500db12 08763b8d 1048576 10dd8010dd803e8080000001000080
=SortedMap_is_empty#808e33a3 8af4d7c1 65536 fcdf80
=SortedMap_iter#677d9008 00000000 1048576 000080
=SortedMap_iter#7ddc123e 00000000 65536 000080
=SortedMap_locate#e2adf6a0 cf20a311 524288 abc380000080254769
=SortedMap_locate#ff1d80eb cf20a311 262144 abc380000074254780
=SortedMap_put#3a9f1636 18f843fe 1048576 3e80802a3201abc38000017fabc37c00017c1b748010dd7c0000017da6801fdf7f1b748000017f1b747d00017d1b74750001750001011b748000027e1b53720000802a326f
=SortedMap_put#b69dc448 c03c66dc 524288 3e80802a3258abc38000017dabc37f0001671b747d3e80670000017da67d1fdf7d1b747d0001771b747c00017c1b74010001010001011b747d00027b1b530100007d2a327f
=SortedMap_put_in_new_block#cb3db39b 4f99c18e 4096 2a3280
=SortedMap_put_in_new_block#f511f940 4f99c18e 524288 2a3280
=SortedMap_remove#41bd8d73 7f79be37 524288 1b748010dd01585b01abc3802a3280000001
=SortedMap_remove_at#57358f96 e4606d08 524288 3705800001801b746f3e800177b40100016f000080
=SortedMap_retain#0094ee9a 811d75ac 256 1b74800001801b74730001731b74010001010001015432801b74842273830001801b7486f080861b7494cb1094bb349410dd86000184bb34831b7493139293000183b35086000080
=SortedMap_retain#4fa1a0a7 811d75ac 256 1b74800001801b74010001011b74010001010001015432801b74802273010001801b7482f080801b7484cb1084bb348310dd8000017bbb347f1b748813928800017fb35080000080
=SortedMap_split_block#344a939d 2177ccb0 8192 1b7480585b80f9e580
=SortedSet_add#a3f0f7ce 2f671a1d 524288 1a7080
=SortedSet_is_empty#4edbe1d5 4f99c18e 65536 2a3280
=SortedSet_iter#b0c14ecb 4f99c18e 65536 2a3280
=SortedSet_remove#599cc5f1 2f671a1d 524288 1a7080
=append_block#4b03f073 3ee11548 2048 10dd8000007d70f67f93a27e00000100007f
=count_preceding#25f7ab79 8a2b39bc 524288 000280000101345001f90201bb0101585b01000201bb34010001011b7401000201bb0101585b01000201bb34010001010000010001801b7482e78880bb0101585b803e8080377673000180000080
=count_preceding#99ef4f71 8a2b39bc 2097152 00028000017734507bf9027abb0178585b7800027abb347800017a1b747c00027cbb017a585b7a00027cbb347b00017c0000770001801b7483e78881bb0180585b7f3e8081377680000181000080
=count_preceding_blocks#98324330 8a0fa72a 1048576 cb10800001801b7486e48885e76b85bb0184585b820001850001013e80853776840001850000800001791b74806be9800dfc8077b48000018068f88094c38077b4800001801b7480e76b80bb017e585b7e000180000101000280bb347e000180000079
=count_preceding_blocks#a59446f7 8a0fa72a 524288 cb10800001801b7480e48874e76b74bb0101585b740001740001013e80743776740001740000800001011b74016be9010dfc0177b40100010168f80194c30177b4010001011b7401e76b01bb0101585b01000101000101000201bb3401000101000001
=lt#149c2639 09ebcf82 16777216 000280cdcb017d9780000080
=lt#cc6fc7c6 7ee9e6b8 1048576 10dd8000017e7d977e10dd8000017e00027ecdcb017d977e00017e000080
@std/cli
=In_add_slot_steps#8214fe4c 248395d9 32 000780585b011b7401d15a01000101000201000101bb340100010110dd014e7401000001cb107f1b747f00017f00010110dd7fcb107f1b747f00017f10dd7f00027c00007c00027e10dd7ec7c60100017e1b748110dd8000027e00017ebb348000027e0001011b7401abc301bb3401000001585b011b747e8ef67e00007e000001000001000001abc37cabc30100000100000100027c3e800100000110dd7ccb10011b740100010100010100000110dd7c10dd7c00017c00017c1b74843e8084abc384bb348400000110dd7c10dd7c00017c00017c0001011b7401abc301bb34010000010002011b7401f578011b7401f0800100010100000100010100007c000001
=In_add_word_step#3a506039 19115bda 128 cb10801b748000018000010110dd801b7480cb108000018000028010dd010001010001017d9701abc380000280000280bb010100018000028000020100020100000104ab01000080000001
=has_pasted_dash#aed86727 48b7ead4 128 cb10800001800002803e80011b7401cb10012e1601253e0100020100010100018010dd80000101cb10800001800002803e80011b7401cb10012e1601253e0100020100010100018010dd80000101abc301bb3401000101678301b20c01000001000080
=match_operand#c2a4221c 91910101 128 cb10801b748010dd8010dd8010dd76253e0100017600028075c201000201b684012a32011b7480cb1080000180000180000280000201000201000001000280abc3010000013e8080abc301bb3401000101000001000280000101000180000080000001
=match_words#c5249464 9fc4d81c 8 585b801b7485c64184585b801b7489cb1089000789000101cb10011b7401abc301585b01000001abc3880001880000010001821b7484abc382bb3482000001bb34892a3201000001000080
@std/cli_syntax
=find_subcommand#5e4c1559 26e43ebd 128 10dd80abc3801b748000007f585b7d1b748110dd8100027d000001bb348100007d
=looks_like_a_value#4f8ac044 38e8dcf8 128 cb108010dd80cb1001cb100110dd01cb108010dd8010dd01cb1001cdcb01000101000101000180000180000080
=scope_of#5d7ef603 deac5313 16 000180cb108010dd80cb10011b740110dd010001010002800001801b748510dd840002830001831b7486bb348510dd83000101000183bb34841b7480bb3401000080
=split#11674b15 1c3908da 8 12168010dd800001800001801b74891b7489f080820002890001010002890001013e80890002823e800112e382cb1082f57882f08082000182abc388585b014ee3881b748a10dd88000101bb3488000188000188000188000189000189000189bb3489000080
@std/format
=fill_slot#7c472975 fd8eaea9 8 10dd802a32011b74801b7401585b01f080011b748000010110dd80000180000101000180abc38000018000010110dd801b7480585b01585b801b7488abc388000288cb1088585b01abc388bb3488000101000180000101585b0100010110dd80cd4980111e0100018000010110dd80000080000001
@std/hint
=cold_path#9b73da66 00000000 262144 000080
=no_inline#bdc64ade 00000000 4194304 000080
@std/io
=File_read_at#368c963d 85be25af 4096 abc38000008004ab01
=Reader_fill_slow#3e10b114 c6f3799b 128 00028042c90154c880bb340110dd801b74800001010001801b7480abc38010dd80bb3401000001000080
=Reader_read_chunk#5af0557d c4786cd3 128 abc38030fd01000280cb1080000001ae92801b7480abc380f62f80a8ff01fcdf8082510110dd01bb340110dd0100010100010130fd0130fd01
=Reader_seek#ffa94e30 7c86b6fe 128 30098010dd0104ab011b7480f0800100018010dd80cb1080cb10801030800001801b7480abc30110dd01000001000101000001dacd80
=Reader_size#89a79c05 0ce40790 4096 10dd803e8080000180000101000080000001
=next#6daa90de 8043b997 128 10dd8010dd807b81801030011b74800001809a5580cb1080cec48000018000010100010100010100010100000100010110dd808611800001803e800100010100010110dd0110dd013e800100010110dd01000101000101000101000101cb1001cb1001cec40100010100010100010100010100010100000100010110dd0100010100010110dd800000800000019fbd01000001000001000001000001000001000001000001
@std/prelude
=Bytes_find#318fd9d7 304e1fde 4194304 1b74801b747710dd5d000101ee005d7fbb770001771b747f10dd7f38b95ee0407fcad977000177a8bc5c71fc5cae925c000177bb34821b748a10dd8a38b97ee0408a5f7b8231057ef5788100017ebc7f80702701000101000101000080
=Bytes_find_by_lanes#c5cb509b 203b18ad 256 10dd80000001c78a8000000110dd80909d80abc30110dd01cb10011b740110dd013116016a690100010110dd016a6901000101000201000001000001bfb480bb3401cb1080585b01ef2a805da0801b748692fc8638b901e04086f080801b748692fc8638b901e0408662bd801b748692fc8638b901e04086f080801b748692fc8638b901e04086b71580cb10790001791b747e92fc7d38b901e0407df080791b747e92fc7d38b901e0407d62bd79000101000180a83b80a3b880fa750134500110dd013116016a690100010110dd016a6901000101000201cb1001cb100100010100020110dd010001019a620100018010dd8000010110dd80000180abc301000101000101000080
=Bytes_find_in#3f42f744 dd8dc734 8388608 1b74801b747f10dd7d00017cee00797fbb7d00017e1b7486b75d86000186000101cfde8638b97de04086cad97e00017ca8bc7c71fc79ae927c00017fbb347d1b7485b75d85000185000101cfde8538b97fe040855f7b7d31057df57801000101bc7f01702701000101000101000080
=Bytes_find_last#6553af4b 5760d688 4096 1b74801b740110dd01000101ee000154c0010001011b740110dd0138b901e04001cad901000101190f01f0800171fc01cb100100010100010110dd0110dd01000001000001000001f08080bb34811b748910dd8938b980e040895f7b8156e68000008000000110dd7d0000011b747d725d01c4217d00017d
=Bytes_int_by_words#b349f68d 1361bb06 2097152 303e80cb107e86c87e00010161ab7e10dd7e1b747e503f0100010161ab0110dd0100010100010110dd0181c201000101000101503f7e00010161ab7e10dd7e00017e00010110dd7e0b607e00010100010110dd7e00017e000001cb107ecb107e00027ee6817e00010161ab7e10dd7e00017e000001cb100133ef011b74011b740100010159400110dd01c93b0100017ecb1080909d80c93b8000010110dd8000018000010110dd80e76b80000080000001000001000001
=Bytes_parse_digits#83df6be4 a61ca838 2097152 10dd8010dd801b7480000101abc38000018000010110dd800000802a3201
=Bytes_parse_digits_u#c137b102 c666e16c 4194304 10dd8010dd7d1b747d000101abc37d00017d00010110dd7d3f527d10dd7f00000100017f1b74857c1384c93b831b748427898182188400018400010110dd84cb1084724f01000001e78a8400000100007f
=Bytes_quick_int#93b3fae6 a5684235 4194304 10dd801b7480000001cb108033ef7d1b747d1b747d00010159407d10dd7d3f527d2a327f
=Bytes_span#d5b3fbc9 3cd1e861 2097152 1b74801b746210dd01000101ee00017fbb620001621b746ab75d6a00016a000101cfde6a38b901e0406acad962000162a8bc0171fc01ae9201000162bb34801b7488b75d88000188000101cfde8838b986e040885f7b80310580f57866000164bc7f6470270100010100010110dd8000018000016510dd80662b800000802a3201
=Bytes_strip_prefix#9cb96686 0cddb60a 4194304 cb108000018000028000007f00007d
=Deque_empty_slot#0330be5c be6f706e 256 93a280f0807c00017f10dd80000001000080
=Deque_empty_slot#48c9f31c be6f706e 4096 93a280f0807d00017f10dd80000001000080
=Deque_empty_slot#4b27f6a2 be6f706e 4096 93a280f0807a00018010dd80000001000080
=Deque_empty_slot#5511f237 be6f706e 256 93a280f0807e00017e10dd80000001000080
=Deque_empty_slot#7f9837ce be6f706e 256 93a280f0807c00017f10dd80000001000080
=Deque_empty_slot#99b50a51 be6f706e 4096 93a280f0807c00017f10dd80000001000080
=Deque_empty_slot#c3b91ed8 be6f706e 4096 93a280f0807900018010dd80000001000080
=Deque_empty_slot#c853b80d be6f706e 4096 93a280f0807c00017f10dd80000001000080
=Deque_full_slot#292585c9 be6f706e 4096 93a280f0807800018010dd80000001000080
=Deque_full_slot#40ba0ce1 be6f706e 4096 93a280f0807c00017f10dd80000001000080
=Deque_full_slot#72064ff7 be6f706e 4096 93a280f0807700018010dd80000001000080
=Deque_full_slot#80be466b be6f706e 256 93a280f0807c00017f10dd80000001000080
=Deque_full_slot#a3b7c2cb be6f706e 256 93a280f0807900018010dd80000001000080
=Deque_full_slot#c6e76988 be6f706e 4096 93a280f0807200018010dd80000001000080
=Deque_full_slot#f8175001 be6f706e 4096 93a280f0807c00017f10dd80000001000080
=Deque_full_slot#fa2d195a be6f706e 256 93a280f0807c00017f10dd80000001000080
=Deque_grow#25b00965 e46a2a91 32 8cdd801b7489bb348871fc801b74803f7e01000080
=Deque_grow#615c107c e46a2a91 256 8cdd801b7486bb348671fc801b74833f7e82000080
=Deque_grow#d99c01ce e46a2a91 128 8cdd801b7485bb348471fc801b74813f7e7e000080
=Deque_pop_front#1b17abad cf6cf3a7 512 10dd8000007e2aa67e
=Deque_pop_front#4a8b2baf cf6cf3a7 8192 10dd8000007e2aa67e
=Deque_pop_front#4fe6ac92 cf6cf3a7 16384 10dd8000007e2aa67d
=Deque_pop_front#5b522039 cf6cf3a7 4096 10dd800000742aa680
=Deque_pop_front#6e3789e0 cf6cf3a7 4096 10dd800000742aa680
=Deque_pop_front#b57a0370 cf6cf3a7 512 10dd8000007e2aa67e
=Deque_pop_front#ea71c381 cf6cf3a7 4096 10dd800000772aa680
=Deque_push_back#18bb127e 3afcee39 4096 10dd80585b6dabc38000000187af80
=Deque_push_back#6f1aca3c 3afcee39 4096 10dd80585b71abc38000000187af80
=Deque_push_back#76196556 3afcee39 4096 10dd80585b6fabc38000000187af80
=Deque_push_back#8db4f6d5 3afcee39 4096 10dd80585b78abc38000000187af80
=Deque_push_back#bb5ef64c 3afcee39 256 10dd80585b76abc38000000187af80
=Deque_push_back#fcdeb2ea 3afcee39 4096 10dd80585b75abc38000000187af80
=Heap_clear#fb6e4d32 00000000 8192 000080
=Heap_new#8486bb55 00000000 262144 000080
=Heap_new#9a5c4d86 00000000 524288 000080
=Heap_of#7c763606 7c478d13 524288 3a2f801b7480f08077f4b377f4b377e4d776bc93703e8077000166000177000164000177000080
=Heap_pop#41bcfb48 4da074ab 4096 10dd8000006754c880f080800001011b7480000180f4b385e4d785f4b380bc93780001801b74800cfd8000017b000180000080
=Heap_pop_value#445f29f5 0ab6dd31 8192 1b7480f0808000017210dd8010dd8000006b000180f4b386e4d786f4b380bc93720001801b74800cfd8000016e000080000072
=Heap_pop_value#56a1a50f 28400c29 524288 1b7480f0808000016c10dd8010dd80000074000180f4b386026786f4b380bc93770001801b748175a18100017c00008000006c
=Heap_pop_value#e28247a7 0ab6dd31 1048576 1b7480f0808000017410dd8010dd8000007e00017df4b37fe4d77df4b37dbc937b00017d1b747e0cfd7d00017a00007d000074
=Heap_push#1596db9b e0d95fd5 16384 f080801b74820cfd82000180000080
=Heap_push#7504b3f2 e0d95fd5 512 f080801b74800cfd01000101000080
=Heap_push#90ce8a73 e0d95fd5 262144 f080801b74800cfd78000176000080
=Heap_push_value#022b2830 e0d95fd5 8192 f080801b74800cfd80000101000080
=Heap_push_value#188ec9f6 e0d95fd5 1024 f080801b74800cfd80000101000080
=Heap_push_value#4c3bd615 e0d95fd5 524288 f080801b74800cfd01000101000080
=Heap_push_value#abbcec69 e0d95fd5 524288 f080801b74810cfd8100017e000080
=Heap_push_value#ba5c5107 dbfc3bf2 524288 f080801b748275a182000180000080
=Int_isqrt#27d9bc5a 38767cfc 16384 5f22801b748028da80f080011b7480445480bb3401000080
=List_extend_any_decimal#bb568faf 66510100 8192 49ce801375019f3d801b48011b748020388030a6013ad880
=List_extend_number#9ab4c5bd 3d1dd338 1048576 a3b8802a3201cb10801b7480577580585b73000080
=List_filled#1831cc09 4f99c18e 8192 2a3280
=List_filled_with_copies#1d000148 320fb825 256 0001801b748abb348a000080
=List_filled_with_copies#1e73d12f 320fb825 64 0001801b748bbb348a000080
=List_filled_with_copies#5deebc86 320fb825 8192 0001801b748bbb348b000080
=List_filled_with_copies#675685c0 320fb825 32 0001801b748bbb348b000080
=List_filled_with_copies#fce904e7 320fb825 512 0001801b748bbb348b000080
=List_followed_by#938aa5b9 00000000 16384 000080
=List_followed_by#b5509f7a 00000000 4096 000080
=List_put_le#ddc501f7 3d5c67f1 2097152 b9ee80
=List_put_le#f232c5f2 44e0d143 1048576 769380
=List_shrink_to_fit#d6e76bfc 00000000 8192 000080
=LogLine_formed#bec5dee6 22255968 8 000180abc38b00028b10dd01422501cb108bcb10019e0e01cb108bcb108bcb108bcb100110dd8b10dd8b10dd8bcb108bcb1001cb108bcb1001cb108bcdcb0100018b00018b00018b00028ba3b801758801585b8b00018b00018b00018b000080
=Map_clear#dbc84a02 5c146f1a 256 1b74801b747f64527f00017f00028000007f00007b
=Map_find#00b8d80b d5a099e4 262144 1b74800001801b74803e8076000175bb347000018000008078a50110dd01585b0143af01000101abc301585b0143af0178a501abc30100010100010100000124e701599b01c93b01000101a3b801000101000101000401000001000001825101000101000101000001000001
=Map_find#2c70ec93 eb2b450b 524288 1b748000017c1b748010dd7f00017abb347f00017a00007c78a57f10dd7f585b7f43af0100017fabc301585b0143af0178a501abc30100010100010100000124e77fcad97fc93b7f000101a3b87900016700017900047f00007f00007982516700015e000167000067000001
=Map_find#3b3da6af eb2b450b 512 1b74800001801b748010dd01000101bb340100018000008078a57110dd71585b7143af01000171abc301585b0143af0178a501abc30100010100010100000124e771cad901c93b01000101a3b871000101000171000471000001000071825101000101000101000001000001
=Map_find#435a0744 eb2b450b 524288 1b74800001801b748110dd7e000178bb347e00018000008078a57110dd71585b7143af01000171abc301585b0143af0178a501abc30100010100010100000124e771cad970c93b70000101a3b86e00010100016e00047100007000006e825101000101000101000001000001
=Map_find#4c5e031b eb2b450b 262144 1b74800001711b747510dd7500016fbb347400016e00007178a58010dd80585b8043af01000180abc301585b0143af0178a501abc30100010100010100000124e780cad97fc93b7f000101a3b87d00017200017d00048000007f00007d82517200016c000172000072000001
=Map_find#6a84cb18 d5a099e4 16384 1b74800001011b74013e8001000101bb340100010100000178a58010dd80585b8043af01000180abc301585b0143af0178a501abc30100010100010100000124e780599b7ec93b7e000101a3b87e00017000017e00048000007e00007e825170000101000170000070000001
=Map_find#7ef59503 eb2b450b 1048576 1b748000016b1b746f10dd6f00016bbb346e00010100006b78a58010dd80585b8043af01000180abc301585b0143af0178a501abc30100010100010100000124e780cad980c93b80000164a3b87800017800016c00048000008000006c82517800017800015c000078000001
=Map_find#b8d968d5 d5a099e4 128 1b748000017c1b74813e8080000101bb348000017c00007c78a57f10dd7f585b7f43af0100017fabc301585b0143af0178a501abc30100010100010100000124e77f599b01c93b01000101a3b87f00017600017f00047f00000100007f825176000101000176000076000001
=Map_find#c97d8441 eb2b450b 524288 1b74800001701b747310dd7300016ebb347200016e00007078a58010dd80585b8043af01000180abc301585b0143af0178a501abc30100010100010100000124e780cad97ec93b7e000164a3b87e00017700017d00048000007e00007d825177000174000175000077000001
=Map_find#f2dd76be eb2b450b 1048576 1b74800001651b746a10dd6a000163bb346900016300006578a58010dd80585b8043af01000180abc301585b0143af0178a501abc30100010100010100000124e780cad980c93b8000015ba3b879000172000178000480000080000078825172000170000170000072000001
=Map_find_room_by_probing#1632e546 83fbf4f0 16384 0f7880585b7178a580585b8043af014a6d8078a56846ba68000068abc380abc301585b0143af01585b010004800000010000802a3201000001
=Map_find_room_by_probing#36ecfdb6 83fbf4f0 2048 0f7880585b7a78a580585b8043af014a6d8078a57646ba76000076abc380abc301585b0143af01585b010004800000010000802a3201000001
=Map_find_room_by_probing#4646eda5 83fbf4f0 8192 0f7880585b8078a580585b8043af014a6d8078a57f46ba7f00007fabc37dabc301585b0143af01585b0100047d00000100007d2a3201000001
=Map_find_room_by_probing#56969b12 83fbf4f0 4096 0f7880585b7278a580585b8043af014a6d8078a56d46ba6d00006dabc380abc301585b0143af01585b010004800000010000802a3201000001
=Map_find_room_by_probing#8342c84f 83fbf4f0 1024 0f7880585b7278a580585b8043af014a6d8078a56d46ba6d00006dabc380abc301585b0143af01585b010004800000010000802a3201000001
=Map_find_room_by_probing#91420a14 83fbf4f0 16384 0f7880585b7078a580585b8043af014a6d8078a56c46ba6c00006cabc380abc301585b0143af01585b010004800000650000802a3201000001
=Map_find_room_by_probing#9b8e7c6e 83fbf4f0 1024 0f7880585b8078a580585b8043af014a6d8078a57c46ba7c00007cabc37fabc301585b0143af01585b0100047f00000100007f2a3201000001
=Map_keys#48a57f9e 320fb825 256 0001801b7494bb3494000080
=Map_keys#db9e863a 320fb825 16384 0001801b7486bb3485000080
=Map_new#0fbac559 00000000 8192 000080
=Map_new#8c2f994c 00000000 32768 000080
=Map_new#f54f0ab9 00000000 8388608 000080
=Map_position_or_insert#29a9b5e8 3e30ce52 262144 abc380000001733c80
=Map_position_or_insert#43c86bb7 3e30ce52 1048576 abc380000080733c79
=Map_position_or_insert#dd321cf3 3e30ce52 262144 abc38000007f733c7d
=Map_position_or_insert#df98ebcc 3e30ce52 262144 abc380000075733c80
=Map_probe#1dc7bb61 0bb2b497 32768 43af801b7480aad68078a57f00010110307f1b747f00007f000001cad97c3f527c3f7e6b000001
=Map_probe#3665c207 ecea4d65 512 43af801b7480aad68078a5800001011030801b7480000080000001599b013f52013f7e01000001
=Map_probe#93a324fd 0bb2b497 1024 43af801b7480aad68078a5800001011030801b7480000080000001cad9013f52013f7e01000001
=Map_probe#98c612c2 0bb2b497 65536 43af801b7480aad68078a57b00010110307b1b747b00007b000001cad97f3f527f3f7e69000001
=Map_probe#dc1048e6 0bb2b497 8192 43af801b7480aad68078a57f00010110307f1b747f00007f000001cad97d3f527d3f7e69000001
=Map_probe#e92bafcc 0bb2b497 4096 43af801b7480aad68078a5800001011030801b7480000080000001cad9773f52773f7e01000001
=Map_probe#f129f42e 0bb2b497 4096 43af801b7480aad68078a5800001011030801b7480000080000001cad96d3f526d3f7e01000001
=Map_put#59628ed3 cbac47ef 65536 cb10802a32011b74800001711b747610dd75000101bb347500017110dd710001011b747100017178a58010dd80585b8043af0124e780cad901c93b01000101a3b88000017500018010dd8000010110dd801b748000027ec4537e64527e000280000180a38f750001010001750005800001018cf58000bd75000180000080000001000001
=Map_put#60c83ff4 cbac47ef 65536 cb10802a32011b748000016b1b746f10dd6f000101bb346f00016b10dd6b0001011b746b00016a78a58010dd80585b8043af0124e780cad962c93b01000162a3b88000017800018010dd8000010110dd801b7480000280c45379645280000280000180a38f780001010001780005800001018cf58000bd78000180000080000001000001
=Map_put#7bbe3691 cbac47ef 131072 cb10802a32011b748000017e1b748310dd82000101bb348200017e10dd7e0001011b747e00017e78a57d10dd7d585b7d43af0124e77dcad901c93b01000101a3b87d00016b00017d10dd7d00010110dd7d1b747d000201c4537d64520100027d00017da38f780001010001780005800001018cf57d00bd78000180000080000001000001
=Map_put#bb85cb55 abdf936e 128 cb10802a32011b748000017c1b74813e8080000101bb348000017c10dd7c0001011b747c00017c78a57f10dd7f585b7f43af0124e77f599b01c93b01000101a3b87f00017600017f10dd7f00010110dd7f1b747f000201c4537f64520100027f00017fa38f790001010001790005800001018cf57f00bd79000180000080000001000001
=Map_put#d2b0ecc7 cbac47ef 262144 cb10802a32011b74800001711b747410dd73000101bb347300017110dd710001011b747100017178a58010dd80585b8043af0124e780cad964c93b01000164a3b88000017800018010dd8000010110dd801b748000027fc4537a64527f000280000180a38f780001010001780005800001018cf58000bd78000180000080000001000001
=Map_put#fa70f024 abdf936e 262144 cb10802a32011b74800001801b74803e806d000101bb346d00018010dd800001011b748000018078a50110dd01585b0143af0124e701599b01c93b01000101a3b80100010100010110dd0100010110dd011b7401000201c45301645201000201000101a38f010001010001010005800001018cf50100bd01000180000080000001000001
=Map_remove_from_table#8947d5fc 9d651ab8 1024 78a580585b8043af0178a58000010124e780cad980c93b80000101a3b80100010100010100018010dd8043af0110dd806d978043af01359880fe528046ba8046ba800001805faa010001801b7480b98e01bb340146ba01bb340110dd01a3b801825101000101000101aeb50143af010001010001010001011b7480f0808000010110dd801b7480000101000080000001000001
=Map_remove_from_table#b2fe21a8 9d651ab8 16384 78a580585b8043af0178a58000010124e780cad972c93b72000101a3b88000016700018000018010dd8043af6710dd806d977243af01359872fe527246ba7246ba720001725faa630001721b7472b98e6fbb340146ba6fbb346710dd6fa3b86f825101000101000101aeb56f43af0100016f00016f00016f1b7472f0807200010110dd721b747200016f000072000001000080
=Map_retain#d5729777 c1bcf890 256 0001801b7496cb10961b7494000191bb3494bb349610dd8010dd80cb107f00007c2a327f
=Map_set#27692105 cbac47ef 262144 cb10802a32011b74800001661b746b10dd6a000101bb346a00016610dd660001011b746600016678a58010dd80585b8043af0124e780cad964c93b01000164a3b88000017800018010dd8000010110dd801b7480000280c45376645280000280000180a38f780001010001780005800001018cf58000bd78000180000080000001000001
=Map_set#29cf2f8f cbac47ef 32768 cb10802a32011b748000016a1b746f10dd6e000101bb346e00016a10dd6a0001011b746a00016a78a58010dd80585b8043af0124e780cad901c93b01000101a3b88000017700018010dd8000010110dd801b748000027fc4537c64527f000280000180a38f770001010001770005800001018cf58000bd77000180000080000001000001
=Map_set#8aab5406 cbac47ef 524288 cb10802a32011b74800001801b748110dd7f00017abb347e00018010dd8000017a1b748000018078a57310dd73585b7343af0124e773cad972c93b72000101a3b86e00010100016e10dd7300017210dd6e1b746e000201c4536e64520100026e00016ea38f6100010100016100058000017a8cf56e00bd61000180000080000001000001
=Map_set#d72fbb18 cbac47ef 128 cb10802a32011b74800001791b747d10dd7d000101bb347d00017910dd790001011b747900017978a58010dd80585b8043af0124e780cad901c93b01000101a3b88000010100018010dd8000010110dd801b7480000201c45380645201000280000180a38f720001010001720005800001018cf58000bd72000180000080000001000001
=Map_set#ee2d66b3 abdf936e 16384 cb10802a32011b748000017a1b747f3e807e000101bb347e00017a10dd7a0001011b747a00017a78a58010dd80585b8043af0124e780599b01c93b01000101a3b88000017100018010dd8000010110dd801b7480000201c4538064520100028000017fa38f780001010001780005800001018cf57f00bd78000180000080000001000001
=Map_set#efa9c8db cbac47ef 131072 cb10802a32011b74800001671b746c10dd6b000101bb346b00016710dd670001011b746700016778a58010dd80585b8043af0124e780cad96dc93b6d000164a3b88000017700018010dd8000016d10dd801b748000027fc4537a64527f000280000180a38f7700016000017700058000016d8cf58000bd77000180000080000001000001
=Map_swap_remove#2bf49120 95ee38ab 262144 1b74800001801b748010dd6f000161bb346f00018010dd8054c861f0806100010110dd610000610000010000802a3278
=Map_swap_remove#7911a752 95ee38ab 524288 1b74800001801b748110dd81000180bb347d00010110dd8054c880f0808000010110dd800000800000010000012a326f
=Set_add#94902922 28170a05 524288 abc38000007f2a327c
=Set_extend#8592823e b4a98213 262144 0001801b7483c64182000080
=Set_extend#ae9be719 b4a98213 65536 0001801b7480c64101000080
=Set_keys#73fb8379 4f99c18e 16384 2a3280
=Set_new#0f6175ef 4f99c18e 32768 2a3280
=Set_put#413eab12 738c4209 131072 136280
=Size_where#7fc29975 ab021bcf 262144 cb1080cdcb80000080
=Slice_all#3d7b8891 38b55e9b 4096 0001801b748210dd80bb3480000001000080
=Slice_all#466c6997 53cca2b0 1048576 0001801b7480d15a67bb3460000067000080
=Slice_all#68d932d1 f992f29b 512 0001801b7482000281bb347f000080000076
=Slice_all#91cb3760 fb40a48f 32768 0001801b7489cd4989bb348900007f00007d
=Slice_all#cf6b018a 6e84096d 256 0001801b748acb108a7d978a00010100028abb348a000001000080
=Slice_all#ecc7d4b7 6e84096d 256 0001801b748ccb108c7d978c00010100028cbb348c000001000080
=Slice_any#39b0f1b3 b7de37da 16384 0001801b7481abc38100007fbb347e00007c
=Slice_any#445311e3 8b06cea9 524288 0001801b7483000281253e6f00018100028100006bbb3481000080
=Slice_any#96a62722 bbc53896 16384 0001801b748110dd7b000071bb347b000080
=Slice_any#c57bf5fb b78149c7 1048576 0001801b748482518300006ebb3483000080
=Slice_any#c5b7bc2f bbc53896 16384 0001801b748210dd80000001bb3480000080
=Slice_any#f98460f8 8e672b92 16384 0001801b74853e8085000001bb3485000080
=Slice_are_runs_mixed#02fec694 56e93ac4 512 ec0e801b74801b740100007a28788000017a7d977f10dd8000017f00027acdcb017d977a00017a000280282a7a0001017d977a10dd7a00017a000201cdcb017d97010001013a607a00007f
=Slice_are_runs_mixed#5687b91b 56e93ac4 4096 ec0e801b74801b740100007128788000017c7d977f10dd8000017f00027ccdcb017d977c00017c000280282a8000017c7d977f10dd8000017f00027ccdcb017d977c00017c3a6080000076
=Slice_are_runs_mixed#5d68391b b0925013 256 ec0e801b747f1b740100007b61247f1b747fcb107f1b747f7d977f00010100027ff11f7f1b747fcb107f1b747f7d977f0001013a607f000075
=Slice_are_runs_mixed#63abab17 251fbda7 32768 ec0e801b74801b74010000798c1c80cdcb017d9780000280b09c7fcdcb017d977f3a607f00007c
=Slice_are_runs_mixed#98ae8c30 251fbda7 32768 ec0e801b74801b740100007b8c1c80cdcb017d9780000280b09c7fcdcb017d977f3a607f000079
=Slice_are_runs_mixed#9d312259 2b1b6dfe 262144 ec0e801b74801b74010000762878800001807d976810dd8000016810dd800001807d976610dd80000166000280cdcb017d9780000180000280282a800001807d976310dd8000016310dd800001807d976210dd80000162000280cdcb017d97800001803a6080000077
=Slice_are_runs_mixed#9f055c91 b0925013 1024 ec0e801b74801b740100007a6124801b7480cb10801b74807d9780000101000280f11f7f1b747fcb107f1b747f7d977f0001013a607f000078
=Slice_are_runs_mixed#aeb34da9 6483679a 32768 ec0e801b74801b74010000791b7680cdcb017d9780000280117d80cdcb017d97803a6080000072
=Slice_are_runs_mixed#d49b046f c84d4c06 512 ec0e801b74801b7401000079664180cda87f00007c
=Slice_are_runs_mixed#fdbfe714 6483679a 131072 ec0e801b74801b74010000701b7680cdcb017d9780000280117d80cdcb017d97803a6080000071
=Slice_best_simd#68bc7915 89691481 512 43af8054c8821b748a6d978acdcb017d978a00028abb3485000189bb348abb3480f080801b748a00028acdcb017d978a00028a000185000189bb348a1b74886d9788cdcb017d9788000288bb3484000187bb34881b74866d9786cdcb017d9786000286bb3482000185bb34861b7486000286cdcb017d9786000286000181bb3486000080
=Slice_bucket_for#12ada1e4 f03d99df 512 c641801b7484851484cdcb017d9784f0c584000080
=Slice_bucket_for#7c06e657 3e599cee 16384 c641801b74843e37830001837d977310dd8300017310dd830001837d976d10dd8300016d000283cdcb017d9783000183f0c583000080
=Slice_bucket_for#b0613def 17593f18 1024 c641801b74843e37840001827d978110dd84000181000282cdcb017d9782000182f0c584000080
=Slice_bucket_for#b3c5e341 f03d99df 16384 c641801b7485851485cdcb017d9785f0c585000080
=Slice_copy_each_from#0f27ed0a 47e387cb 262144 585b801b748dbb348d000080
=Slice_copy_each_from#2e75e38d 47e387cb 512 585b801b748abb348a000080
=Slice_copy_each_from#302fd09a 47e387cb 512 585b801b7489bb3488000080
=Slice_copy_each_from#3cf3c6d7 47e387cb 65536 585b801b7489bb3488000080
=Slice_copy_each_from#c2117dfa 47e387cb 512 585b801b748ebb348e000080
=Slice_copy_each_from#f4d034c8 47e387cb 65536 585b801b7489bb3489000080
=Slice_copy_each_from#f74a54c2 47e387cb 1024 585b801b748abb348a000080
=Slice_find_in_long#bab121db e044661a 8 0001801b749610dd96000180bb3496000101000080
=Slice_insertion_sort_by_shifts#0d5fcf95 ea7506b5 1024 585b801b748754c887f080821b748754c887f08087000182bb3487000080
=Slice_insertion_sort_by_shifts#2b31062d 8ef1bb01 2048 585b801b7480e76b68cdcb017d9768000268f080681b7468e76b01cdcb017d9701000201f08001000168bb3468000080
=Slice_insertion_sort_by_shifts#31051154 8ef1bb01 32768 585b801b7486e76b86cdcb017d9786000286f080831b7487e76b87cdcb017d9787000287f08086000183bb3486000080
=Slice_insertion_sort_by_shifts#31609971 f9a80409 16384 585b801b7485204b85cdcb017d9785000285f080841b74885d8e88cdcb017d9788000288f08087000184bb3485000080
=Slice_insertion_sort_by_shifts#47113f3d 8ef1bb01 256 585b801b7480e76b01cdcb017d9701000201f080011b7401e76b01cdcb017d9701000201f08001000101bb3401000080
=Slice_insertion_sort_by_shifts#5111528d f9a80409 16384 585b801b7488204b88cdcb017d9788000288f080801b74845d8e84cdcb017d9784000284f08084000180bb3488000080
=Slice_insertion_sort_by_shifts#84ce1d7d ea7506b5 256 585b801b748654c885f080821b748354c883f08081000182bb3485000080
=Slice_insertion_sort_by_shifts#aa1332dd 039a492c 1024 585b801b748770f6871b7487cb10871b74877d9787000101000287f080861b748a70f68a1b748acb108a1b748a7d978a00010100028af0808a000186bb3487000080
=Slice_insertion_sort_by_shifts#aa36f042 e18bfc45 128 585b801b7485f578840001847d977e10dd8400017e000284cdcb017d9784000184000284f080821b7486f578850001857d978110dd85000181000285cdcb017d9785000185000285f08085000182bb3484000080
=Slice_insertion_sort_by_shifts#ad9da14c 8ef1bb01 16384 585b801b7487e76b87cdcb017d9787000287f080841b7488e76b88cdcb017d9788000288f08087000184bb3487000080
=Slice_insertion_sort_by_shifts#c65012e5 1d1ff89e 256 585b801b7480e76b01000201cdcb017d9701000201000201cdcb017d9701000201000101000201cdcb017d9701000101000101000201cdcb017d9701000101000201f080011b7401e76b01000201cdcb017d9701000201000201cdcb017d9701000201000101000201cdcb017d9701000101000101000201cdcb017d9701000101000201f08001000101bb3401000080
=Slice_insertion_sort_by_shifts#dde60ceb d915745f 131072 585b801b7484f578840001847d976010dd8400016010dd840001847d970110dd84000101000284cdcb017d9784000184000284f080821b7486f578860001867d975c10dd8600015c10dd860001867d970110dd86000101000286cdcb017d9786000186000286f08085000182bb3484000080
=Slice_insertion_sort_by_shifts#fa3f6388 039a492c 256 585b801b748570f6841b7484cb10841b74847d9784000101000284f080831b748770f6871b7487cb10871b74877d9787000101000287f08086000183bb3484000080
=Slice_leading_run#16cdc6af d59cf346 256 1216800000010001801b7482f578820001817d977d10dd8200017d000281cdcb017d9781000181a3b882000180bb34800001011b748000007e00017e1b747ff5787f00017f7d977910dd7f00017900027fcdcb017d977f00017fa3b87f00017ebb347c00010100007e
=Slice_leading_run#264f71db 64630e9e 32 1216800000010001801b74993748990001997d978110dd99000181000299cdcb017d979900019900029910dd990001997d970110dd99000101000299cdcb997d970100019900029900019910dd800001807d970110dd80000101000280cdcb807d9701000180000180a3b899000180bb34990001771b748000007e00017d1b747e37487e0001797d977d10dd7e00017d000279cdcb017d977900017900027e10dd7d00017d7d970110dd7d00010100027dcdcb7d7d970100017d00027d00017d10dd790001797d970110dd79000101000279cdcb797d9701000179000179a3b87e00017dbb347900010100007d
=Slice_leading_run#31bf86ef 313f23ca 16 1216800000010001801b7480e76b80cdcb017d9780a3b880000180bb34010001011b74800000010001801b74a1e76ba1cdcb017d97a1a3b8a1000101bb34a1000180000080
=Slice_leading_run#32570b71 64fd1246 64 1216800000730001801b7488116d8700017fbb348700017c1b74800000800001791b7479116d79000179bb3401000101000079
=Slice_leading_run#35838896 a09bbc22 256 1216800000010001801b748270f6821b7482cb10821b74827d9782000101a3b882000180bb347f0001711b748000007e00017e1b747f70f67f1b747fcb107f1b747f7d977f000101a3b87f00017ebb347c00010100007e
=Slice_leading_run#3c02cae1 d112c6c2 16384 1216800000010001801b748ae2c78acdcb017d978a00028a00028acdcb8a7d970100028a00018a00027fcdcb7f7d970100017fa3b88a00017fbb348a00017c1b74800000800001741b7474e2c774cdcb017d9774000274000274cdcb747d9701000274000174000267cdcb677d9701000167a3b874000174bb3467000101000074
=Slice_leading_run#3ee32302 3970fb04 16384 1216800000010001801b7482cf7d82cdcb017d978200028200027fcdcb7f7d970100027f00017f000280cdcb807d9701000180a3b882000180bb347f0001011b748000007e00017d1b747ecf7d7ecdcb017d977e00027e00027dcdcb7d7d970100027d00017d00027bcdcb7b7d970100017ba3b87e00017dbb347b00010100007d
=Slice_leading_run#55550d53 313f23ca 32768 1216800000670001801b7484e76b84cdcb017d9784a3b884000180bb34830001751b748000007f00017d1b747de76b7dcdcb017d977da3b87d00017dbb347600010100007d
=Slice_leading_run#5cfca483 4df47299 4096 1216800000010001801b7487204b87cdcb017d9787a3b887000180bb34860001681b748000007e00017e1b747f204b7fcdcb017d977fa3b87f00017ebb347c00010100007e
=Slice_leading_run#5e77634a 313f23ca 32768 1216800000720001801b7488e76b88cdcb017d9788a3b88800017fbb348800017c1b748000007f00017b1b747ce76b7ccdcb017d977ca3b87c00017bbb347800016500007b
=Slice_leading_run#7303073f d59cf346 512 1216800000010001801b7482f5788200017f7d978010dd8200018000027fcdcb017d977f00017fa3b882000180bb347f0001011b748000007e00017e1b747ff5787f00017d7d977d10dd7f00017d00027dcdcb017d977d00017da3b87f00017ebb347b00010100007e
=Slice_leading_run#7a32d1d1 4df47299 32768 1216800000010001801b7482204b82cdcb017d9782a3b882000180bb34800001011b748000007e00017e1b747f204b7fcdcb017d977fa3b87f00017ebb347c00010100007e
=Slice_leading_run#88d18823 62ebea31 4 1216800000010001801b749cf3fa9c000180bb349c00017a1b74800000800001011b7401f3fa01000101bb3401000101000001
=Slice_leading_run#8de35bd4 64fd1246 1024 1216800000010001801b748c116d8c000180bb348c0001011b74800000800001781b747b116d7b000178bb347a000101000078
=Slice_leading_run#90826907 64fd1246 16384 1216800000010001801b7488116d88000180bb34880001691b748000008000016d1b746d116d6d00016dbb340100010100006d
=Slice_leading_run#9b01b036 8fccced2 128 1216800000010001801b7495f578950001817d979510dd95000195000281cdcb017d978100018100029510dd950001957d970110dd95000101000295cdcb957d970100019500029500019510dd800001807d970110dd80000101000280cdcb807d9701000180000180a3b895000180bb34950001721b748000007d00017f1b7480f5788000017f7d977910dd8000017900027fcdcb017d977f00017f00028010dd7f00017f7d970110dd7f00010100027fcdcb7f7d970100017f00027f00017f10dd7d00017d7d970110dd7d00010100027dcdcb7d7d970100017d00017da3b88000017fbb347d00010100007f
=Slice_leading_run#ac0e561f 24cf1c2e 131072 12168000006a0001801b748bf5788b00018b7d976010dd8b00016010dd8b00018b7d976910dd8b00016900028bcdcb017d978b00018ba3b88b000180bb348b00016c1b748000007f00017d1b747ef5787e00017e7d975c10dd7e00015c10dd7e00017e7d976510dd7e00016500027ecdcb017d977e00017ea3b87e00017dbb347b00016900007d
=Slice_leading_run#cf7c6934 a09bbc22 512 1216800000010001801b748570f6851b7485cb10851b74857d9785000101a3b885000180bb34850001721b748000008000017a1b747a70f67a1b747acb107a1b747a7d977a000101a3b87a00017abb347000010100007a
=Slice_leading_run#f55a212a 64fd1246 4 1216800000010001801b74a0116da000017bbb34a000017f1b748000007f00017b1b7499116d9900017bbb349900010100007b
=Slice_leading_run#f57ae4a7 64fd1246 512 1216800000010001801b7489116d8900017ebb348900017e1b74800000800001721b7472116d72000172bb3401000101000072
=Slice_merge#321a7503 3778cab7 1 585b80000280ecbf011c09011b74011fce0154c80154c80130fd01c5ef801b74900001901b749e1b749e3f7e9e3f7e90171680585b80000080
=Slice_merge#5682b6b0 3778cab7 512 585b80000282ecbf801c097f1b74861fce8654c87f54c87f30fd01c5ef801b74860001861b74881b74873f7e853f7e86171680585b7e000080
=Slice_merge#6e3cb1ec 3778cab7 64 585b80000280ecbf7c1c097a1b74811fce8154c87a54c87a30fd01c5ef801b74880001881b748a1b748a3f7e893f7e88171680585b7f000080
=Slice_merge#72bce7e5 d8728dd2 65536 585b80000282ecbf821c09811b7489f8b388cdcb017d9788a54b88cdcb017d9788bc1c8854c88154c88130fd01c5ef801b748200017f1b74847d1a84cdcb017d97840002843f7e843f7e7f171680585b7d000080
=Slice_merge#9817bd94 8c6a5cc4 2048 585b80000282ecbf821c09801b748d82dd8d00018d7d978210dd8d00018200028dcdcb017d978d00018d6fa28d00018c7d978610dd8d00018600028ccdcb017d978c00018cbc1c8d54c88054c88030fd01c5ef801b74850001851b748810dd880001887d978210dd88000182000288cdcb017d97880001880002883f7e873f7e85171680585b7a000080
=Slice_merge#9c99f0a9 5bfc2ef7 262144 585b80000282ecbf821c09801b748b82dd8b00018b7d976910dd8b00016910dd8b00018b7d976910dd8b00016900028bcdcb017d978b00018b6fa28b00018b7d976910dd8b00016910dd8b00018b7d976910dd8b00016900028bcdcb017d978b00018bbc1c8b54c88054c88030fd01c5ef801b74840001831b748610dd860001867d977410dd8600017410dd860001867d977010dd86000170000286cdcb017d97860001860002863f7e853f7e83171680585b7c000080
=Slice_merge#9d76c368 d8728dd2 65536 585b80000282ecbf821c09801b748ef8b38ecdcb017d978ea54b8ecdcb017d978ebc1c8e54c88054c88030fd01c5ef801b74840001841b74887d1a88cdcb017d97880002883f7e873f7e84171680585b77000080
=Slice_merge#ba32479a 8c6a5cc4 512 585b80000281ecbf801c097e1b748382dd830001817d978110dd83000181000281cdcb017d97810001816fa2830001817d978110dd83000181000281cdcb017d9781000181bc1c8354c87e54c87e30fd01c5ef801b74870001871b748910dd880001847d978710dd88000187000284cdcb017d97840001840002883f7e883f7e87171680585b7c000080
=Slice_merge#cab8b7fd 3778cab7 64 585b80000283ecbf821c09811b748a1fce8a54c88154c88130fd01c5ef801b74860001861b74891b74883f7e883f7e86171680585b7e000080
=Slice_merge#ce4d6f6c 43d7a27b 1024 585b80000282ecbf821c09801b7488c78a881b7488cb10881b74887d9788000101221c881b7488cb10881b74887d9788000101bc1c8854c88054c88030fd01c5ef801b74830001821b7486cb10861b7486cb10861b74867d97860001010002863f7e863f7e82171680585b7d000080
=Slice_merge#e34d5737 43d7a27b 512 585b80000282ecbf821c09801b7486c78a861b7486cb10861b74867d9786000101221c861b7486cb10861b74867d9786000101bc1c8654c88054c88030fd01c5ef801b74820001801b7484cb10841b7484cb10841b74847d97840001010002843f7e833f7e80171680585b7d000080
=Slice_merge#f2ac3f06 c5240514 32768 585b80000282ecbf811c09801b7488f0ce88cdcb017d9788680788cdcb017d9788bc1c8854c88054c88030fd01c5ef801b74850001851b7488000287cdcb017d97870002873f7e863f7e85171680585b7c000080
=Slice_merge#ffbed507 c5240514 65536 585b80000282ecbf821c09801b7487f0ce86cdcb017d9786680786cdcb017d9786bc1c8654c88054c88030fd01c5ef801b74850001851b7487000286cdcb017d97860002863f7e853f7e85171680585b7e000080
=Slice_merge_pass#22c8de56 4cede20b 65536 585b801b7483821f82cb1081e76b7ecdcb017d977e74797e0001810002821b7481585b7e000181000282d7108095b87e000282585b7ed71081585b7f95b87e1b74837c2383cdcb017d9783680783cdcb017d97833e9183cdcb017d9783680783cdcb017d978367a98346ba7e2a7e7e00010100027e00017e585b0100017e000181bb3482000080
=Slice_merge_pass#27e408fc d9349c81 1024 585b801b7483821f82cb108170f67f1b747fcb107f1b747f7d977f00010174797f0001810002821b7481585b7f000181000282d7108195b87e000282585b7dd71081585b7f95b87e1b74844157841b7484cb10841b74847d9784000101221c841b7484cb10841b74847d97840001014136841b7484cb10841b74847d9784000101221c841b7484cb10841b74847d978400010167a98446ba7e2a7e7e00010100027e00017e585b0100017e000181bb3482000080
=Slice_merge_pass#2ef75208 f28704c7 8192 585b801b7483821f82cb1082f5787f0001747d977e10dd7f00017e000274cdcb017d977400017474797f0001820002821b7482585b7f000182000282d7108295b881000282585b76d71082585b7d95b8811b74890b3a890001887d978310dd89000183000288cdcb017d97880001886fa2890001887d978410dd89000184000288cdcb017d97880001887448890001887d978310dd89000183000288cdcb017d97880001886fa2890001887d978410dd89000184000288cdcb017d978800018867a98946ba812a7e81000101000281000181585b01000181000182bb3482000080
=Slice_merge_pass#44738dfd 402f3ea3 65536 585b801b7483821f82cb1081204b7ecdcb017d977e74797e0001810002821b7481585b7e000181000282d7108195b880000282585b7cd71081585b7f95b8801b74862c5885cdcb017d9785a54b85cdcb017d9785527985cdcb017d9785a54b85cdcb017d978567a98546ba802a7e80000101000280000180585b01000180000181bb3482000080
=Slice_merge_pass#45968a3a d01e3630 64 585b801b7483821f81cb108086e27f0001800002811b7480585b7f000180000281d7107c95b87b000281585b7ed71080585b8095b87b1b74805cc48046ba7b2a7e7b00010100027b00017b585b0100017b000180bb3481000080
=Slice_merge_pass#79243978 4cede20b 65536 585b801b7483821f82cb1081e76b7fcdcb017d977f74797f0001810002821b7481585b7e000181000282d7108195b87f000282585b7dd71081585b7f95b87f1b74857c2385cdcb017d9785680785cdcb017d97853e9185cdcb017d9785680785cdcb017d978567a98546ba7f2a7e7f00010100027f00017f585b0100017f000181bb3482000080
=Slice_merge_pass#a641289e f28704c7 1024 585b801b7483821f82cb1081f5787e00017e7d977a10dd7e00017a00027ecdcb017d977e00017e74797e0001810002821b7481585b7e000181000282d7108095b87f000282585b7dd71081585b7f95b87f1b74850b3a840001837d978110dd84000181000283cdcb017d97830001836fa2840001837d978210dd84000182000283cdcb017d97830001837448840001837d978210dd84000182000283cdcb017d97830001836fa2840001837d978210dd84000182000283cdcb017d978300018367a98446ba7f2a7e7f00010100027f00017f585b0100017f000181bb3482000080
=Slice_merge_pass#b24b1897 d9349c81 1024 585b801b7483821f82cb108170f67d1b747dcb107d1b747d7d977d00010174797d0001810002821b7481585b7d000181000282d7108195b87e000282585b7ed71081585b7f95b87e1b74834157831b7483cb10831b74837d9783000101221c831b7483cb10831b74837d97830001014136831b7483cb10831b74837d9783000101221c831b7483cb10831b74837d978300010167a98346ba7e2a7e7e00010100027e00017e585b0100017e000181bb3482000080
=Slice_merge_pass#be582647 d01e3630 256 585b801b7482821f81cb107f86e27f00017f0002811b747f585b7f00017f000281d7107d95b875000281585b7ed7107f585b7f95b8751b747b5cc47b46ba752a7e75000101000275000175585b0100017500017fbb3481000080
=Slice_merge_pass#c0b90270 402f3ea3 131072 585b801b7483821f82cb1082204b7fcdcb017d977f74797f0001820002821b7482585b7f000182000282d7108295b882000282585b74d71082585b7c95b8821b748a2c588acdcb017d978aa54b8acdcb017d978a52798acdcb017d978aa54b8acdcb017d978a67a98a46ba822a7e82000101000282000182585b01000182000182bb3482000080
=Slice_merge_pass#df2f58b9 b5fae755 524288 585b801b7483821f82cb1082f5787e00017e7d976210dd7e00016210dd7e00017e7d976810dd7e00016800027ecdcb017d977e00017e74797e0001820002821b7482585b7e000182000282d7108195b880000282585b7bd71082585b7e95b8801b74870b3a860001867d976a10dd8600016a10dd860001867d976e10dd8600016e000286cdcb017d97860001866fa2860001867d976b10dd8600016b10dd860001867d976e10dd8600016e000286cdcb017d97860001867448860001867d976b10dd8600016b10dd860001867d976d10dd8600016d000286cdcb017d97860001866fa2860001867d976b10dd8600016b10dd860001867d976d10dd8600016d000286cdcb017d978600018667a98646ba802a7e80000101000280000180585b01000180000182bb3482000080
=Slice_merge_sort#0052df9e decf5f66 512 585b801b7487b54787cdcb017d9787c3c787d710800001801b74944e66947d1a94cdcb017d97942e7694cdcb017d9794cff394cdcb017d9794cff394cdcb017d9794cff394cdcb017d9794cff394cdcb017d979443af94585b890001940001801b74830001821b748c74218c54c88d5c278dcdcb017d978d00028d00018c00018100028c0001811b748ff0738e00018c00018c95b882000080
=Slice_merge_sort#03e7fbd4 94f2f6ad 256 585b801b74871a23871b7487cb10871b74877d9787000101c3c787d710800001801b74874e6686cb10851b7485cb10851b74857d97850001017c32851b7485cb10851b74857d97850001017c32851b7485cb10851b74857d97850001017c32851b7485cb10851b74857d97850001017c32851b7485cb10851b74857d97850001017c32851b7485cb10851b74857d978500010143af85585b830001860001801b74820001801b748274218154c8811be5811b7481cb10811b74817d97810001010002810001810001760002810001761b7483f0738200018100018195b880000080
=Slice_merge_sort#1ab54474 21db7318 32 585b801b7488aa46880001867d978610dd88000186000286cdcb017d9786000186c3c788d710800001801b74924e669210dd920001907d979010dd92000190000290cdcb017d97900001908251920001907d979010dd92000190000290cdcb017d979000019082519200018f7d979110dd9200019100028fcdcb017d978f00018f8251920001917d978f10dd9200018f000291cdcb017d97910001918251920001907d979010dd92000190000290cdcb017d97900001908251920001917d978f10dd9200018f000291cdcb017d979100019143af92585b7f0001920001801b74840001831b748b74218a54c88b69d98b0001867d978a10dd8b00018a000286cdcb017d978600018600028b00018a00017600028a0001761b748ef0738c00018a00018a95b883000080
=Slice_merge_sort#31b319f4 94f2f6ad 256 585b801b74861a23861b7486cb10861b74867d9786000101c3c786d710800001801b74864e6686cb10861b7486cb10861b74867d97860001017c32861b7486cb10861b74867d97860001017c32861b7486cb10861b74867d97860001017c32861b7486cb10861b74867d97860001017c32861b7486cb10861b74867d97860001017c32861b7486cb10861b74867d978600010143af86585b800001860001801b74820001801b748274218054c8801be5801b7480cb10801b74807d97800001010002800001800001010002800001011b7483f0738200018000018095b880000080
=Slice_merge_sort#54585be2 21db7318 128 585b801b7487aa46860001867d978110dd86000181000286cdcb017d9786000186c3c786d710800001801b74884e668810dd870001877d978210dd87000182000287cdcb017d97870001878251870001877d978210dd87000182000287cdcb017d97870001878251870001877d978110dd87000181000287cdcb017d97870001878251870001877d978210dd87000182000287cdcb017d97870001878251870001877d978210dd87000182000287cdcb017d97870001878251870001877d978110dd87000181000287cdcb017d978700018743af87585b800001880001801b74820001811b748374218154c88269d9820001817d977c10dd8200017c000281cdcb017d978100018100028200018100017a00028100017a1b7484f0738300018100018195b881000080
=Slice_merge_sort#7425e1d4 f3dab3bc 8192 585b801b7487d77386cdcb017d9786c3c786d710800001801b74884e6688000287cdcb017d978775c287cdcb017d978775c287cdcb017d978775c287cdcb017d978775c287cdcb017d978775c287cdcb017d978743af87585b820001880001801b74820001811b748374218254c882a15e82cdcb017d97820002820001810001780002820001781b7484f0738300018100018295b881000080
=Slice_merge_sort#75f97a34 cd4924c4 32 585b801b74860a4086d710800001801b74844e6683184580585b820001830001801b74820001801b748274218054c88117168000017f0001790002800001791b7482f0738000017f00018095b880000080
=Slice_merge_sort#b3f9391b cd4924c4 256 585b801b74860a4085d710800001801b74834e668218457b585b820001820001801b748200017f1b748174217f54c88017167f00017f00017a00027f00017a1b7481f0737f00017f00017f95b87f000080
=Slice_merge_sort#bb497522 24033b9f 65536 585b801b7487aa46870001877d976510dd8700016510dd870001877d976b10dd8700016b000287cdcb017d9787000187c3c787d710800001801b74894e668910dd890001897d976a10dd8900016a10dd890001897d977210dd89000172000289cdcb017d97890001898251890001897d976b10dd8900016b10dd890001897d977210dd89000172000289cdcb017d97890001898251890001897d976b10dd8900016b10dd890001897d977210dd89000172000289cdcb017d97890001898251890001897d976b10dd8900016b10dd890001897d977210dd89000172000289cdcb017d97890001898251890001897d976b10dd8900016b10dd890001897d977210dd89000172000289cdcb017d97890001898251890001897d976b10dd8900016b10dd890001897d977210dd89000172000289cdcb017d978900018943af89585b7f0001890001801b74830001811b748474218354c88369d9830001837d976210dd8300016210dd830001837d976b10dd8300016b000283cdcb017d97830001830002830001820001750002830001751b7485f0738400018200018395b881000080
=Slice_merge_sort#dddfd090 decf5f66 8192 585b801b7487b54786cdcb017d9786c3c786d710800001801b74894e66897d1a88cdcb017d97882e7688cdcb017d9788cff388cdcb017d9788cff388cdcb017d9788cff388cdcb017d9788cff388cdcb017d978843af88585b7f0001890001801b74830001811b748474218254c8825c2782cdcb017d97820002820001820001770002820001771b7485f0738400018200018295b881000080
=Slice_merge_sort#f59eb90a f3dab3bc 32768 585b801b7486d77386cdcb017d9786c3c786d710800001801b74864e6685000284cdcb017d978475c284cdcb017d978475c284cdcb017d978475c284cdcb017d978475c284cdcb017d978475c284cdcb017d978443af84585b810001850001801b74820001801b748274218054c880a15e80cdcb017d97800002800001800001770002800001771b7482f0738100018000018095b880000080
=Slice_order_first_run#2ea512a1 4642c469 512 1216800002802a3280
=Slice_order_first_run#3ca2e9ba 4642c469 16384 1216800002802a3280
=Slice_order_first_run#3f7fb91b 4642c469 16384 1216800002802a3280
=Slice_order_first_run#4fe3a2da 4642c469 1024 1216800002802a3280
=Slice_order_first_run#5b98baf9 4642c469 32768 1216800002802a3280
=Slice_order_first_run#75e62b64 4642c469 8192 1216800002802a3280
=Slice_order_first_run#8bd81647 4642c469 16384 1216800002802a3280
=Slice_order_first_run#a84e5f59 4642c469 512 1216800002802a3280
=Slice_order_first_run#aff2cc11 4642c469 256 1216800002802a3280
=Slice_order_first_run#bd1b8763 4642c469 8192 1216800002802a3280
=Slice_order_first_run#ea2ca9f7 4642c469 131072 1216800002802a3280
=Slice_permute_in_place#690ea4d6 51bf0d26 8192 0001801b748c27908c1b748ce7168c000080
=Slice_permute_in_place#76f7e5ac 51bf0d26 16384 0001801b748a27908a1b748ae7168a000080
=Slice_permute_in_place#8569f75e 51bf0d26 128 0001801b748c27908c1b748ce7168c000080
=Slice_permute_in_place#8600cc3c 51bf0d26 32 0001801b74962790961b7496e71696000080
=Slice_prefetch#1e80e7f8 00000000 8192 000080
=Slice_prefetch#37723f8a 00000000 4096 000080
=Slice_prefetch#550e2e7b 00000000 4096 000080
=Slice_prefetch#66cd874d 00000000 2097152 000080
=Slice_prefetch#7e491b91 00000000 4096 000080
=Slice_prefetch#8a3f1370 00000000 524288 000080
=Slice_prefetch#8bd78f83 00000000 2097152 000080
=Slice_prefetch#9e4c84c4 00000000 2097152 000080
=Slice_prefetch#ad033edf 00000000 4096 000080
=Slice_prefetch#b03b13c6 00000000 524288 000080
=Slice_prefetch#b2b0bb69 00000000 65536 000080
=Slice_prefetch#b33a342c 00000000 2097152 000080
=Slice_prefetch#c028cd13 00000000 4096 000080
=Slice_radix_pass#6ce909ad a5944176 32768 c5ef801b74909a549010dd8000007c0b6f7fd7107e99797e00006eae137fbb347febf47f000001c06d7f1b7490c5499000017f1b749301ce9300017f1b7490b103901b749000019083b890cb107fcb107d00007e00017d1b74921b74921b749200000170f692cb1092cb109254c8924cfb7ebb349200007d
=Slice_radix_pass#daf82790 0e023059 4 c5ef801b74901ce39010dd800000010b6f80d71001997901000001ae1380bb3480ebf480000001c06d801b7490f0eb900001801b749201ce920001801b7490adaa901b749000019083b890cb1080cb10010000800001011b74011b74011b740100000170f601cb1001cb100154c8014cfb01bb3401000001
=Slice_radix_pass#db5a8862 a5944176 262144 c5ef801b748d9a548d10dd800000660b6f80d71070997970000001ae1380bb3480ebf480000001c06d801b748dc5498d0001801b748e01ce8e0001801b748db1038d1b748d00018d83b88dcb1080cb10700000800001701b74861b74861b748600000170f686cb1086cb108654c8864cfb80bb3486000070
=Slice_radix_sort#9c8d287c 30efa95f 1024 000180cb1090cb1090cb1090ba4990af4a90f0809000018010dd900001901b74800000012a3280000001
=Slice_radix_sort#9cf46b90 30efa95f 16384 000180cb1082cb1082cb1082ba4982af4a82f0808100018010dd820001811b74800000012a3280000001
=Slice_reverse_first#05d2c748 52a62a5a 16384 16ba801b7480227301000080
=Slice_reverse_first#080661b3 52a62a5a 32768 16ba801b7480227301000080
=Slice_reverse_first#6a3e85c6 52a62a5a 131072 16ba801b7480227301000080
=Slice_reverse_first#88c1746e 52a62a5a 1024 16ba801b7480227301000080
=Slice_reverse_first#b420af26 52a62a5a 16 16ba801b749f22739f000080
=Slice_reverse_first#d0e6079f 52a62a5a 32768 16ba801b7480227301000080
=Slice_reverse_first#d63a9267 52a62a5a 16384 16ba801b7480227301000080
=Slice_reverse_first#fd00f2da 52a62a5a 512 16ba801b748a227389000080
=Slice_sort_by_saved_keys#0fcb8b17 65692b78 65536 cb108000017f1b74841b7488cf7d88cdcb017d9788000288000283cdcb837d9701000283000183000288cdcb887d9701000188000288f08088bb348400007fabc37c00000100017c1b7487c64187585b7c1b7487bb348730fd7c
=Slice_sort_by_saved_keys#3310e3f1 67c48bee 32 cb10800001011b74011b74013748010001017d970110dd01000101000201cdcb017d970100010100020110dd010001017d970110dd01000101000201cdcb017d970100010100020100010110dd010001017d970110dd01000101000201cdcb017d9701000101000101000201f08001bb3401000001abc3800000770001801b749621e496585b801b7496bb349630fd80
=Slice_sort_by_saved_keys#37fb95c3 635ad80e 256 cb108000017d1b74811b7484f578840001837d977f10dd8400017f000283cdcb017d978300018300028410dd800001807d970110dd80000101000280cdcb807d970100018000028000018010dd830001837d970110dd83000101000283cdcb837d9701000183000183000284f08083bb348000007dabc37f00007100017f1b748abb348a585b7f1b748abb348a30fd7f
=Slice_sort_by_saved_keys#4b089e61 65692b78 32768 cb10800001801b74801b7478cf7d77cdcb017d9777000277000276cdcb767d9701000276000176000274cdcb747d9701000174000277f08074bb3477000080abc3010000010001011b7401c64101585b011b7401bb340130fd01
=Slice_sort_by_saved_keys#56191901 c0910bef 16384 cb108000017c1b74831b7485e2c785cdcb017d9785000285000283cdcb837d9701000283000183000284cdcb847d9701000184000285f08084bb348300007cabc37f00007b00017e1b748bc15e8b585b7e1b748bbb348b30fd7e
=Slice_sort_by_saved_keys#cbc305e6 65692b78 4096 cb10800001801b74821b7481cf7d80cdcb017d978000028000027ecdcb7e7d970100027e00017e00027dcdcb7d7d970100017d000280f0807dbb3480000080abc3010000010001011b7401c64101585b011b7401bb340130fd01
=Slice_sort_keyed#05b9d5b2 3e67bcca 1024 28da804e768010dd800001731b74803e8080000180585b0110dd8000018010dd0110dd01000101ba8a01000101000080
=Slice_sort_keyed#46cf8983 3e67bcca 16384 28da804e768010dd800001751b74803e8080000180585b7610dd8000018010dd6f10dd6f000101ba8a6f00016f000080
=Slice_sort_saved_keys#48d74a69 4f99c18e 32768 2a3280
=Slice_sort_up_integer#c9766c82 71a52160 256 22a9804e767410dd8000017b1b747f3e806f00016f585b7f10dd7f00017f10dd6f10dd6f000101ba8a6f00016f000080
=Slice_sort_values#06b6b746 a8800b18 32 cb1080585b01e5a6801b74801216800001011030801b748883b387585b8710dd871b74806d17807d970147808093a2891b74891b748910dd8910dd8000027f00017fcb0889f578880001877d978510dd88000185000287cdcb017d978700018700028800018992a389674c7c00027c00020100010100017c1b748000018043af0100018000017910dd80585b800001011b7401345001ca7701af4a01000201585b01bb340100010100018046ba800001800001010001011b7401585b011b7401df920110dd01000101ba8a01bb3401000101000101000080
=Slice_sort_values#1366d74d 11a7e86f 32768 cb1080585b01e5a6801b748212168100017e1030801b748183b37f585b7b10dd7f1b74806d17017d970147800193a2011b74011b740110dd0110dd01000201000101cb0801e76b01cdcb017d970100020100010192a301674c010002010002010001010001011b740100010143af0100010100018010dd80585b800001011b7401345001ca7701af4a01000201585b01bb340100010100018046ba8100017f00017f00017d1b747f585b7d1b747fdf927e10dd7e000178ba8a7dbb347e00017d00017d000080
=Slice_sort_values#17823a5e 11a7e86f 2048 cb1080585b80e5a6701b74701216700001701030011b740183b301585b0110dd011b74016d17017d970147800193a2011b74011b740110dd0110dd01000201000101cb0801e76b01cdcb017d970100020100010192a301674c010002010002010001010001011b740100010143af0100010100010110dd01585b010001011b7401345001ca7701af4a01000201585b01bb340100010100010146ba700001700001010001011b7401585b011b7401df920110dd01000101ba8a01bb3401000101000101000080
=Slice_sort_values#48e19e42 ee2a9368 131072 cb1080585b7fe5a67c1b747f12167e00017c10307c1b748083b37f585b7d10dd7f1b747c6d17707d970147807093a2791b74791b747910dd7910dd70000270000170cb0879f578780001787d976810dd7800016810dd780001787d976210dd78000162000278cdcb017d977800017800027800017992a379674c010002010002010001010001011b747000017043af0100017000017c10dd7c585b7c0001011b7401345001ca7701af4a01000201585b01bb340100010100017c46ba7e00017800017e00017c1b747e585b7c1b747edf927c10dd7c000101ba8a7cbb347c00017c00017c000080
=Slice_sort_values#4f8c0edc 59d26218 256 cb1080585b74e5a6801b74801216800001741030801b748383b382585b8010dd821b74806d17017d970147800193a2011b74011b740110dd0110dd01000201000101cb080170f6011b7401cb10011b74017d970100010100020100010192a301674c010002010002010001010001011b740100010143af0100010100018010dd80585b800001011b7401345001ca7701af4a01000201585b01bb340100010100018046ba800001800001010001011b7401585b011b7401df920110dd01000101ba8a01bb3401000101000101000080
=Slice_sort_values#5b55a58c 11a7e86f 16384 cb1080585b7ce5a67f1b747f12167f00017610307f1b748383b381585b8010dd811b747f6d17017d970147800193a2011b74011b740110dd0110dd01000201000101cb0801e76b01cdcb017d970100020100010192a301674c010002010002010001010001011b740100010143af0100010100017f10dd7f585b7f0001011b7401345001ca7701af4a01000201585b01bb340100010100017f46ba7f00017f0001770001751b7477585b751b7478df927610dd76000170ba8a75bb3476000175000175000080
=Slice_sort_values#6bb17b8a 49a2f236 1024 cb1080585b7de5a67f1b747f12167f00016e10307f1b748583b385585b8410dd851b747f6d177d7d970147807d93a2871b74871b748710dd8710dd7d00027c00017ccb0887204b87cdcb017d978700028700018792a387674c770002770002010001010001771b747d00017d43af0100017d00017d10dd7f585b7f0001011b7401345001ca7701af4a01000201585b01bb340100010100017f46ba7f00017f00017100016d1b7470585b6f1b7472df927010dd7000016bba8a70bb347000016f00016d000080
=Slice_sort_values#a49ffd81 cb1b6c0b 256 cb1080585b80e5a67a1b747b12167b0001771030791b747c83b37b585b7910dd7b1b74796d17017d970147800193a2011b74011b740110dd0110dd01000201000101cb080154c80100010192a301674c010002010002010001010001011b740100010143af0100010100017910dd79585b790001011b7401345001ca7701af4a01000201585b01bb340100010100017946ba7b0001790001780001761b7478585b761b7478df927610dd7600016fba8a76bb3476000176000176000080
=Slice_sort_values#ac4b81d5 49a2f236 16384 cb1080585b7ce5a67f1b747f12167f00010110307f1b748383b382585b8010dd821b747f6d176e7d970147806e93a2771b74771b747710dd7710dd6e00026c00016ccb0877204b77cdcb017d977700027700017792a377674c6c00026c00020100010100016c1b746e00016e43af0100016e00017f10dd7f585b7f0001011b7401345001ca7701af4a01000201585b01bb340100010100017f46ba7f00017f0001010001011b7401585b011b7401df920110dd01000101ba8a01bb3401000101000101000080
=Slice_sort_values#b0c97f4e 59d26218 256 cb1080585b78e5a6801b74801216800001711030801b748283b380585b7910dd801b74806d17017d970147800193a2011b74011b740110dd0110dd01000201000101cb080170f6011b7401cb10011b74017d970100010100020100010192a301674c010002010002010001010001011b740100010143af0100010100018010dd80585b800001011b7401345001ca7701af4a01000201585b01bb340100010100018046ba800001800001010001011b7401585b011b7401df920110dd01000101ba8a01bb3401000101000101000080
=Slice_sort_values#d730f632 cb1b6c0b 512 cb1080585b7de5a67e1b748012168000017e10307e1b747f83b37d585b7a10dd7d1b747e6d17017d970147800193a2011b74011b740110dd0110dd01000201000101cb080154c80100010192a301674c010002010002010001010001011b740100010143af0100010100017e10dd7e585b7e0001011b7401345001ca7701af4a01000201585b01bb340100010100017e46ba8000017d00017e00017c1b747e585b7c1b747edf927c10dd7c000175ba8a7cbb347c00017c00017c000080
=Slice_sort_values#f4f999f6 223a43c5 256 cb1080585b80e5a6011b74011216010001011030011b740183b301585b0110dd011b74016d17017d970147800193a2011b74011b740110dd0110dd01000201000101cb0801e76b01000201cdcb017d9701000201000201cdcb017d9701000201000101000201cdcb017d9701000101000101000201cdcb017d970100010100020100010192a301674c010002010002010001010001011b740100010143af0100010100010110dd01585b010001011b7401345001ca7701af4a01000201585b01bb340100010100010146ba010001010001010001011b7401585b011b7401df920110dd01000101ba8a01bb3401000101000101000080
=Slice_sort_values#f5d466f4 11a7e86f 256 cb1080585b80e5a6011b74011216010001011030011b740183b301585b0110dd011b74016d17017d970147800193a2011b74011b740110dd0110dd01000201000101cb0801e76b01cdcb017d970100020100010192a301674c010002010002010001010001011b740100010143af0100010100010110dd01585b010001011b7401345001ca7701af4a01000201585b01bb340100010100010146ba010001010001010001011b7401585b011b7401df920110dd01000101ba8a01bb3401000101000101000080
=Slice_sort_values#f60c6152 a8800b18 128 cb1080585b01e5a6801b74801216800001011030801b748383b382585b8010dd821b74806d17017d970147800193a2011b74011b740110dd0110dd01000201000101cb0801f578010001017d970110dd01000101000201cdcb017d970100010100020100010192a301674c010002010002010001010001011b740100010143af0100010100018010dd80585b800001011b7401345001ca7701af4a01000201585b01bb340100010100018046ba800001800001010001011b7401585b011b7401df920110dd01000101ba8a01bb3401000101000101000080
=Slice_try_insertion_sort#05536547 b300ffff 1024 44e7801b749acb109a0001961b749d54c89df0809c54c89600007ec5ef96bb349a00007e
=Slice_try_insertion_sort#072d2268 fa473a08 4 44e7801b7490d15a900001861b7488af4a88f0808654c886000001c5ef86bb3490000080
=Slice_try_insertion_sort#c8f39471 b300ffff 32768 44e7801b7491cb109100018b1b749354c893f0809254c88b00007ec5ef8bbb349100007e
=Str_next_char#c6de41f8 e8b362df 4096 10dd800000781b74803f528075c2011b7401cb10012e1601253e010002010000012a3201
=Str_slice#beb2a7ea f2b4592c 128 cb1080cb1080cb10803e80801b7401cb10012e1601253e010002803e80801b7401cb10012e1601253e01000280000080000001
=Text_add_any_int#d4608b4b bc03e0ef 524288 49ce801375621b7480380e800b6f011b7401278901406101b39c011b7401bd3f0157bf0136e1011b7401278901e88f01c67301b39c01
=Text_add_int#b94fedba f617a545 1048576 cb10801b7480271f7e585b7e000080
=Text_add_u#534ab635 9a3eb060 524288 cb1080baeb8026fe01
=Text_push_char#36f18d59 bf7107e5 4096 af20803f52809e7b01ff73011b7401ff7301609c01000101000001
=Wide__fit#50366f34 2fecc563 2048 2a728000018000017910dd807ffb80000001
=WordParts_list#fbe7c2b9 1abea02a 64 0001800001831b748410dd8310dd8210dd8210dd82253e82000283bb347f10dd8300018054c882bb34811b748610dd8510dd8510dd8510dd85253e8500028500017dbb3485000180bb347d86447d5a647dbb34019def7d10dd0110dd0110dd01253e0100027d00017dbb3401000101abc301bb340100010100018210dd83000182000080
=add_cell#e222fd5b f94887c0 1048576 00bd8046ba8018868082516f2a326f000001
=ascii_prefix_size#0c0b6378 aeaa3175 128 cb108030fd011b74801b747e10dd79000101ee00797fbb7d00017e1b7486cb108638b901e04086cad97e00017ea8bc0171fc01ae920100017ebb34801b7488cb108838b901e040885f7b80310501f5788000017ebc7f7e70270100010100010110dd80000101000180000080
=build_table#3a1cc6d9 59939b62 16 43af801b748010dd8010dd8000010110dd801b7401585b801b748610dd86585b8643af01bb3486585b801b748612e3863f7e8610dd80f43580bb34012a3201
=build_table#419ea99d 59939b62 1024 43af801b748010dd8010dd8000010110dd801b747f585b7c1b748310dd82585b8243af01bb3482585b801b748912e3893f7e8910dd80f43580bb34012a3201
=build_table#47bda7e7 59939b62 256 43af801b748010dd8010dd8000010110dd801b7480585b731b747910dd79585b7943af01bb3479585b801b749412e3943f7e9410dd80f43580bb34012a3201
=build_table#6a286b38 59939b62 256 43af801b748010dd8010dd8000010110dd801b747f585b7b1b748210dd81585b8143af01bb3481585b801b748f12e38f3f7e8f10dd80f43580bb34012a3201
=build_table#7f208fd2 59939b62 8192 43af801b748010dd8010dd8000010110dd801b747d585b7f1b748510dd85585b8543af01bb3485585b801b748712e3873f7e8710dd80f43580bb34012a3201
=build_table#88e30df4 59939b62 64 43af801b748010dd8010dd8000010110dd801b747f585b7c1b748310dd82585b8243af01bb3482585b801b749812e3983f7e9810dd80f43580bb34012a3201
=build_table#a406d746 59939b62 32 43af801b748010dd8010dd8000010110dd801b747f585b7b1b748110dd81585b8143af01bb3481585b801b749712e3973f7e9710dd80f43580bb34012a3201
=build_table#adc33051 59939b62 8 43af801b748010dd8010dd8000010110dd801b7480585b7b1b748110dd81585b8143af01bb3481585b801b749812e3983f7e9810dd80f43580bb34012a3201
=cell_of_entry#2c7c7fca 3885f9b4 2048 3e80803bab0120c1800002800001011030800001801b74856a558500008000028599c701fc4785bb3484345080bb34803c80680001800001857a0285000001
=cells_for#2e12c130 18dfdc31 16384 585b801b74811b748100026fc4538164526f000281bc937e000080
=choose_index#ecc84296 f7564351 134217728 277280
=digits_to_ascii#dd655fda 268d4c75 524288 e8a1801b7486719c86000080
=drop#3c13e817 00000000 32768 000080
=eight_digits#3a62d901 e686137c 1048576 0e9c80
=either#b5b41935 00000000 134217728 000080
=empty_proof_only#3c95ea61 00000000 262144 000080
=empty_proof_only#5da5ea0f 00000000 4096 000080
=empty_proof_only#8766876a 00000000 16777216 000080
=empty_proof_only#a9332782 00000000 2097152 000080
=empty_proof_only#ca521614 00000000 262144 000080
=empty_proof_only#d11c2f7e 00000000 33554432 000080
=empty_proof_only#e91153d5 00000000 33554432 000080
=empty_proof_only#f1fe49af 00000000 16777216 000080
=empty_table#c4ae253a cb5e209e 16384 70278000017d000080
=ends_of_pairs#6ddd1899 fdcefa74 65536 13fa801b74827b1680000080
=fill_cell#cae1a22a 3f90226a 65536 3e808000000115bd80
=first_indexes#04ec782a 47e387cb 512 585b801b748bbb348b000080
=four_digits_to_ascii#121f4ab4 35a24ced 524288 71f8801b7485719c84000080
=needs_larger_table#a3ba8fd3 87bdb215 65536 19798000027fc4537c64527f000080
=next_lead#27c4a160 08711906 131072 e17b8000010110308010dd800002803bab0120c180000180e76b6a99c701fc476abb346a345001bb34013c800100010100016acb1d6a0001801b7485a3b885e8658500028599c701fc4785bb3484345080bb34803c806d0001800001857a02851b74804e748000028013757e000080
=plan_table#f67f095b 57e6c10a 16384 98d48000007400000178a58000018058f580253e80000080000001
=quick_hash_native#4b7d2e2f 0bdad5f6 32768 a0c58055c50165e501000101331480779b80779b01689e8055c50165e501000101331480779b01779b80aeb080cb1080c99c017c998065e5801cd380000080
=quick_hash_native#5ea7c945 e6c000c4 2097152 9a598055c50165e501000101331480779b80779b01aeb080cb1080c99c807c990165e5011cd301000080
=quick_hash_native#ba528546 dfc4f138 1048576 a0c58055c50165e501000101331480779b80779b01aeb080cb1080c99c807c990165e5011cd301000080
=quick_hash_native#cf498304 e6c000c4 8192 9a598055c50165e501000101331480779b80779b01aeb080cb1080c99c807c990165e5011cd301000080
=quick_hash_native#f8347653 9493997b 128 9a598055c50165e501000101331480779b80779b01689e8055c50165e501000101331480779b01779b80aeb080cb1080c99c017c998065e5801cd380000080
=skip_back_to#fed523ba 83c4db86 2048 000180cb1080f080801b748ab1178a000280f08001000080
=u16_max_value#54f10c9b 00000000 131072 000080
=u64_hex#7133bcc7 e3fce00d 524288 c801803450800001011b748695ce85000080
=u64_mul_high#98b4209f 942dc7f2 4194304 b97480
=up_to_four_digits#4bbf96c5 61969e46 524288 aa5280
@std/queue
=Queue_handle#61c7f340 072a5a93 1024 00078000027c000001cb107c2a320130fd7cabc37e00007c2a327c000101140001abc30100010100010110dd012a320100000110dd012a320100000130fd713e807c585b7c3e807c77b40100007c000001
=Queue_handle#70afbb33 072a5a93 1024 00078000027c000001cb107c2a320130fd7cabc37e00007c2a327c000101140001abc30100010100010110dd012a320100000110dd012a320100000130fd013e807c585b7c3e807c77b40100007c000001
=Queue_handle#81f37918 072a5a93 32768 00078000027c000001cb107c2a320130fd7cabc37e00007c2a327d000101140001abc30100010100010110dd012a320100000110dd012a320100000130fd013e807b585b7b3e807b77b40100007b000001
=Queue_handle#83a0ada3 072a5a93 8192 00078000027e000001cb107e2a320130fd7eabc37e00007e2a3275000101140001abc30100010100010110dd012a320100000110dd012a320100000130fd013e8001585b013e800177b401000001000001
=Queue_handle#94611dd5 072a5a93 16384 00078000027d000001cb107d2a320130fd7dabc37f00007d2a327d000101140001abc30100010100010110dd012a320100000110dd012a320100000130fd6a3e8074585b743e807477b401000074000001
=Queue_pop#19ed838e 4721489a 16384 10dd80585b7d2a3280
=Queue_pop#1f15cfb5 4721489a 8192 10dd80585b7e2a3280
=Queue_pop#2d7ff86a 4721489a 512 10dd80585b7e2a3280
=Queue_pop#7974e6c0 4721489a 512 10dd80585b7e2a3280
=Queue_pop#cfea36c9 4721489a 4096 10dd80585b802a3280
=Queue_ran_out#007826ef e14c8b8d 4096 00028000006d2a3280
=Queue_ran_out#088f5dae e14c8b8d 8192 0002800000012a3280
=UnusedWakeup_cancel_cleanup#b6030e96 4f99c18e 4096 2a3280
=Waiters_join#35970194 d39a0059 16384 1b7480000101000180dee280bb348000010110dd80000180000080
=Waiters_leave#e1bc8654 a5db2406 4096 1b7480f080801b7480585b6c000080
=Waiters_wake_one#56254e5c 2732dd65 32768 cb108000007f54c87d00010100017ddee27dbb347d00010110dd7d00017d2a327d
=end_wait#5d55eccc 57a7636a 256 10dd80585b8000010110dd8010dd803e80012a3201585b802a3280
=end_wait#6b3bf3fa 57a7636a 128 10dd80585b8000010110dd8010dd803e80732a3201585b802a3280
=end_wait#a6a9d9a4 57a7636a 256 10dd80585b8000010110dd8010dd803e806f2a3201585b802a3280
=end_wait#d0c5f22c 57a7636a 4096 10dd80585b8000010110dd8010dd803e80752a3201585b802a3280
=pop#ef76b416 1a627800 4096 abc38010dd80000080000001000001
=put#738f557a b31d82b0 4096 3e8080585b8000068000008010dd01abc30100010100000100000110dd0110dd01000001000001000001
=put#7858e486 b31d82b0 4096 3e8080585b8000068000008010dd01abc30100010100000100000110dd0110dd01000001000001000001
=put#7b2358b1 b31d82b0 4096 3e8080585b8000068000008010dd01abc30100010100000100000110dd0110dd01000001000001000001
=put#7ebc0bbf b31d82b0 256 3e8080585b8000068000008010dd01abc30100010100000100000110dd0110dd01000001000001000001
=put#d8158bd0 b31d82b0 256 3e8080585b8000068000008010dd01abc30100010100000100000110dd0110dd01000001000001000001
=put#e241385d b31d82b0 256 3e8080585b8000068000008010dd01abc30100010100000100000110dd0110dd01000001000001000001
=receive#3d35be15 6c6efb43 256 3e8080585b8010dd82abc37f00017f000001000080000001
=receive#4397c12b 6c6efb43 4096 3e8080585b8010dd82abc380000180000001000080000001
=receive#5a6442ce 6c6efb43 256 3e8080585b8010dd82abc380000180000001000080000001
=receive#ffdeb584 6c6efb43 256 3e8080585b8010dd82abc380000180000001000080000001
=to_next#6c8ad9d4 4452ad4d 4096 00068000007c00007f10dd0110dd01000001000001
=to_next#b08e72e9 4452ad4d 4096 00068000008000007710dd0110dd01000001000001
=to_next#cb291ceb 4452ad4d 8192 00068000007e00007e10dd0110dd01000001000001
=try_pop#2360fc99 62aef67a 4096 30fd80
=try_pop#4129d3ab 62aef67a 8192 30fd80
=try_pop#ebff20fe 62aef67a 4096 30fd80
=wait_and_retry#40a18dc5 9941ff94 128 121680abc301000101000101585b01abc38010dd80bb01800001800002800001800001012a3280
=wait_and_retry#cfd98e16 9941ff94 4096 121680abc301000101000101585b01abc38010dd80bb01800001800002800001800001012a3280
=wait_and_retry#e4fed2bb 9941ff94 256 121680abc301000101000101585b01abc38010dd80bb01800001800002800001800001012a3280
=wait_and_retry#e8dce66b 9941ff94 256 121680abc301000101000101585b01abc38010dd80bb01800001800002800001800001012a3280
@std/system
=Disk_read_at_yielding_door#f16cd179 94ab10c6 4096 60d780000180000101000101000101000101cb108010dd80cb1080cb108010dd01585b01000101000080
=OpenFile_read#705c398d 2f3177ff 4096 abc3800001801b74801b748012e30110dd01bb3401000001000080000001
=OpenFile_read_once#8a5183dd c48d73f1 4096 cb1080cb1080d19e800000802a32012a32012a32010000012a3201
=append_without_marks#23e2290f 28ab4c79 256 75c280000280cb1080000180000280cb1001000101000101000280000180abc38810dd88cb1084f0808300028400020170f601c06d011b7401cb10012e1601253e0100020170f601000101585b01000101585b88000188000080000001
=has_mark#86c11b49 03c10b58 512 f080801b748610dd8546ba8246ba01000001bb3485000080
@std/tasks
=Notify_wait#e4b23075 d8404a60 4096 345080cb1080dbd3805415011b7401064401dbd301620780
=Notify_wait_as#5238605a ff1948f3 4096 60d780000080000001000001000001000001
=Notify_wake_one#94f33cbd f28bbf15 8192 fc47800001800001012a3280
=is_canceled#cc8bc2ca 4f99c18e 4096 2a3280
=may_wait#7c3f2cee 2f671a1d 16384 1a7080
@std/unix
=FileInfo_stat_door#b313a812 05e0d87e 256 3e808000018000010110dd80cb1080cb1080cb10801b7480cb10807d9780000001000001000001000080
