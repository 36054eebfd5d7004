@./filetypes
=Graph_identify#449dcd83 57d4d191 8388608 cb108070f68000018000010110dd80253e8000028083b901000180d15a8070f68000018000010110dd80253e80000280585b0100018010dd8035a80110dd80cb107e70f67e00017e00010110dd7e253e7e00027e36cd0100017e585b7e00017e000180000080
=Graph_identify_with#64e5b38f d59f0242 1024 d15a8070f68000018000010110dd80253e8000028083b9010001805d4880bab7800001018c4e803a2f801b748fa3418fdf558e00018bcb108d420c8000018000010110dd80585b8000010110dd80b9c40100010100010110dd010001010001805bae8d00018900018c10dd8d0001899dac8c1b748c00018c00018110dd8c1b748c92e48c3c3f0100018c00018110dd8ee7938d585b8300018dbb348fabc38000017e00017ecb108070f68000018000010110dd80253e80000280585b0100018010dd803e400110dd80cb107e70f67e00017e00010110dd7e253e7e00027e36cd0100017e585b7e00017e000180000080
=Graph_identify_with#91e784c1 0c0696e6 524288 d15a8070f68000018000010110dd80253e8000028083b9010001805d4880bab7800001018c4e803a2f801b748fa3418fdf558e00018bcb108d420c8000018000010110dd80585b8000010110dd80b9c40100010100010110dd010001010001805bae8d00018900018c10dd8d000189cb108c1b748c00018c00018010dd8c1b748c92e48c3c3f0100018c00018010dd8ee7938d585b8300018dbb348fabc38000017e00017ecb108070f68000018000010110dd80253e80000280585b0100018010dd803e400110dd80cb107e70f67e00017e00010110dd7e253e7e00027e36cd0100017e585b7e00017e000180000080
=bytes_at#af952545 7bfaba77 2048 0001801b74863f7e86000080
@./src/audit/audit
=Audit_arms_lead_to#91a43013 1e14cd2d 16384 02cd801b748972c4891b748bcce98a54c88910dd89632a8970f6896ad188002a8170f6896ad188002a81491e89bb348971a889000101f1f689e3f2890001012abb8910dd89a3b889000186bc8d890001893f137510dd89000175000189000101000289bb3489000001c641801b748728be86585b811b7487ccc0860001815f7b86909d86000001bb3486000080
=Audit_arms_meet_again#0e03f1e5 3507fffc 16384 10dd80000077e3f9800001801b748504ee85af207d585b7d00027d000001bb3485000080000001
=Audit_goes_on_to#612a089b ce90e2d9 4096 000180a3b882abc380000001a42d80000080
=Audit_is_list_of#a8f5ba35 f44e4669 16384 f829800000010001801b7484b21d831b7483000001bb3483000080
=Audit_keeps#a04d9224 ef01b3f6 32768 a2d580bb34801b74875de087000101bb3487000180000280000001ed7d80000001a3b8802a327e3e807e2a327e000001000001
=Audit_promise_at#e29875a0 5c67697b 32768 0001801b7487533486377685000186cb10801b748010dd80000080000001000001
=Audit_ranks_from#7b711fc7 3a204451 32768 f3a88000017c1b7484533484377682000184cb107c1b747c10dd7c6c3f7c00006c00017fa3b882abc381a42d8100007f
=has_fair_best#eadeb261 4a0df515 32768 811b80b5b67e909d7e1b747efe9e7e000001
=keeps_promises#9ac2f61d 5d486a3b 32 0001801b74943e8094bb3494000001000080
@./src/audit/screen_audit
=always_opens#a5697734 f2012030 8192 868c801b7482cce98154c88010dd80632a8070f6806ad180002a7b70f6806ad180002a7b491e80bb34801b74806ec580c67e80000001
=mark_branches#bdec4bbc 1a6fa79a 32 3a2f801b7488263588000001cad9880000015a0f88000001585b881b7499ccc099bb3488000080
=mark_gates#a617dc66 8b9c5c41 32 3a2f801b748ea65a8e000001585b8e1b7491dbb590403990bb3490bb348e000080
=mark_questions#a3af4da8 a033adaa 32 3a2f801b748f732c8f1b74995de09950da991b749bcce99b54c89a10dd9a632a9a70f69a6ad195002a9970f69a6ad195002a99491e9abb349acb1099000101f1f69944aa99bc8d990001993f130110dd99000101000199000101000299403999bb3499bb348f000080
@./src/build/branch
=Branch_most_growth#fd9dc5b6 3f9e2aa9 16384 585b801b7487fd0a872fa580
=Branch_of#1f8833a3 a92be895 16384 585b801b7487b4bb8716ba801b74852273850001801b748754c887f5788743af77000187bb3487000080
=choose_selector#3d943a04 b690f7d2 16384 8fbe80cb107e0000781b74800000701b7480585b801b7485ee6b85ad10817f4b85bb3485000177000180000280b75377000080
=target_size#c9bfe5e9 d289a101 131072 10dd800000802a327a
@./src/build/candidates
=Candidates_of#719eb25f b86500ec 64 585b801b7499a3b89900010100019910dd99bb3497bb3499585b801b7499a3b899000101000199a3b8993e8097abc3970001970001971b7497a3b897000197bb3401000101000197bb34992a3280
=add_tests#bfb87150 1814564b 262144 3e8080585b80abc301585b01000080000001
=has_rising_offsets#dfdf794a cbd35755 262144 0001801b748670f686000001bb3486000080
@./src/build/columns
=Columns_gather#2d7b14e5 220f1337 16384 0001801b74894039891b748cae728aa3b88f5f7b8f7a988f0001875c4f8f93a28f96fe8f000001bb348abb34890001801b74875e77871b7480725d6e0001801b7489c93b891b748cae728aa3b88f5f7b8f6e138f93a28f96fe8f000001bb348abb34890001801b7487bb3487000080
=Columns_narrow#1c449ff7 62dc216d 32768 0001801b748c210c8c000080
=Columns_narrow#f0d99ee7 d246c8e5 32768 0001801b748c9e658c10dd8640398600018ccedf8c000080
=Columns_new#24e6c884 3e538a79 32 0001801b749b57259b585b801b749b6def9bca029bcb1093cd0093000001bb349b000080
@./src/build/divide
=Divider_divide#a86f27c7 f8919406 16384 585b801b7489ccc089585b801b7483abc383ea4782121681585b7d3e8080585b801b7488ccc08854c880585b76000180000182000080
=Divider_first_bids#44a20c90 c685dbfb 16384 585b801b748700028754c881585b8100018713ca8710dd8600028600028643af82bb3487000080
=is_too_loose#2ac08358 e89e1d53 16384 0001801b7489e040890001801b7489501c894c3280
=outbids#150f015d 6644bc24 131072 1b748010dd7f7d977b00017f000080
=set_gains#b50ff38e 1fcc2c98 32768 d841801b748ba14c8b0001801b748bd0a18b11e68b774182141d8b0001801b748b27898b000080
=total_gain#91d1cf5e 5e7947ad 65536 0001801b748aa14c8a000080
@./src/build/pack
=Addresses_of_link#95794b7e b5a030d4 65536 10dd8054dc7f00007c
=Addresses_of_target#631957e9 b84110ff 131072 0003803211802a327a000001
=write_cells#67162ae2 afca6d87 16384 6718801b74874ac887000080
=write_node#fb5434e4 85350459 32768 3c9980dab37e825180412e7e2bf47e000080
=write_nodes#a89f2a3d 0549dce9 32 585b801b749484b99410dd802a3201e81c80
=write_record#384734a7 a0965bf1 262144 4660801b7483c64182000080
=write_records#bc00c605 832260de 32 1b7480725d800001801b7499dead99000080
=write_screen#770daa8c 6273c3b0 32 0001801b748fc6418f585b801b748f10dd8f000188bb348f0001801b748fc6418fc31d801b748f10dd8fb2328ebb348f585b801b748fb9788f1b7493c64193bb348f000080
@./src/build/plan
=Plan_add_list#0fbed112 1890bc00 32768 047880585b7f000080
=Plan_is_unlikely_to_fit#196fe501 36137cb6 16384 988c801b74892b33891b7489d4c501000189000289bb3401bb3489a5ed80
=Plan_leaves_first#7782eb7a 4980f56f 32 10dd800001010001801b748f10dd8f00018abb348f1b7496f0809600018010dd960003960001943c3b9410dd940001921b749910dd98000192bb349810dd94000192000194000196000196000001000080
=Plan_replace_list#6d790288 d891cea4 16384 10dd8000007ee7a97e0001011b74012b3301ad10019d730100000100017e1b7481bb347f585b7e1b747f77b47c30fd7e
=Plan_replace_root#ca7f94db b2e22a19 32 10dd800000010001801b748fbb348f585b801b748f00038f585b88585b8ebb348f0000010001801b748f10dd8fbb348ebb348f597b80
=Plan_resolve#193d2c0a 0c0d5a9e 65536 000180abc38100017c000080
=Plan_shared_branch#869bd20f d963f2b7 16384 abc3800000010001801b7487c641870001801b7487bb3487bd5080
=Plan_shared_list#385e3092 84bf86a6 32768 abc38000000130fd80
=Plan_shared_target#f6f5d983 d289a101 131072 10dd800000802a327a
=Plan_shorten_list#fe7f5c18 36b6c7eb 8192 0001801b74830001821b748a2b338aad107d9d738abb3482988c801b748a2b338a1b748a72cc8a0001018e528a000182bb348ac42e800000752a3280
=affordable#bb8859a0 d20c6b59 8192 dbd3801b748122737d0001801b748377b4811b748610dd86000101bb34860001810002810001011216810001011b5f81bb3481000080
=grow#b40fbe88 f0b72aed 32 15dc800000010001801b749957259943af80abc3923e8092b44492839280585b92000192000192000280585b01000080
=is_longer#e1a73ec1 6644bc24 131072 1b748010dd7f7d977e00017f000080
@./src/build/screen_plan
=Filter_offset#f53a455c fe233303 65536 00038000007a000080000001
=PlannedQuestion_about#87b2b96e 59f9a603 8192 0001801b7488c70f881b74886bf6012cd08893a280c7c680000001
=Way_most_growth#740a670c 5628870e 8192 0003805b577956c580000001
=asking_order#7cec9066 00bb8585 32 43af801b748f10dd8f000180cb108f00018bcb108e420c8c00018700018d00018e00018fbb348f04ab80
=choose_ways#60714041 c3f95fb5 32 16ba801b74892273890001801b748bf0808b1b74992b3399ad108d9d7399c6418b0001801b7499a526991b7499d4c599000101000299deaf8d00018d000199000101bb3499bc03801b748f12168f0001011b5f8f00028f1b748f000101bb348fbb348f000080
=gate_way#7f0e4f42 4f99c18e 4096 2a3280
=lone_way#530ea104 d8875988 4096 5bbb800001013191801b748089627b00027bcdcb017d977b00027b00027bbb347b00018010dd80e4ef800001013191801b7486896286000286cdcb017d9786000286000285bb348600018010dd8010dd802a3280000001000001
=prefetch_offsets#54219162 11d01093 32 585b801b748f10dd8ffe588f1b748b54c88b00018b00018b8c9c8f1b748fa1fe87bb3401bb348f1030801b7489cb1089cb108900018900010110dd89c93b8900010110dd89000189bb3489000080
=ways_of#1b76b1f6 067423d4 2048 0001801b748ceddc8c1b74801b748000017d1b748cbb348c30fd7d6fbf7e1b748593c38400017e1b7482c6418100007e
@./src/build/split
=Split_of#b673d76a 5bc80ea0 16384 45f0801b7489131c891b748b70f68acb10896d9d891b7486f29b82000186bb34891b748de4108cca8589cd4980585b7e0001801b7489e04088d885801b74894e85881b74885b3775629f8893a280de72807d97801b7489bb34882a3280000001000001
=affordable_width#f239984b e0e59139 16384 d71080000080000001
=best_neighbor#329ccf27 67334d10 32768 00018010dd8200018010308010dd820001801b748a7cb38a6fbf801b7487a14c86000280779b7a2bbc802c95801b7486a3b8861b748100017fbb3486000080
=drop_loose_leads#7d2e44bb acf28325 8192 0001801b748a3e808abb348abb348a28da800001801b748a3e808abb348a10dd80000180bb34011b740141eb01000101000180000080
=has_tight_lead#48abd806 e5950c5f 524288 929480
=most_dropped#25a0a641 115c2218 32768 00028010dd7a984c781b7480984c70984c80
=to_arms#c25b0bb9 57e850fc 16384 585b80cb108810dd88a3b8880001871b7488bb34880001801b7487988c871b748abb3488bb3487000080
=widen#fe478252 0c85796e 16384 0001801b7482827d8169ba7f0001781b7481fc4781bb348110dd78000101bb34781b748a31b88a000178000178e0407f000080
@./src/format/layout
=branch_size#2143bb73 da1716bc 262144 bd9580
=list_size#05a0a52f b397f1f6 65536 393080
=record_size#6d318491 b397f1f6 8388608 393080
=to_place#8f534ad7 d63ee1eb 524288 11c080
@./src/format/selector
=Selector_cell_count#84231fee 01156043 262144 6bba80
=Selector_write#0a533934 8113f38e 16384 655880
@./src/format/word
=Word_write#818ff72f cad7507a 524288 a11280
=add_words#2235d122 372a4efd 262144 1b74800001801b748693a28600017f70f686a6a786000001000080000001
@./src/load/cost
=Costs_add#04ea450e 415cc9ff 65536 abc380d15a801b7480cb1080cb108000018000010110dd80c93b8000010110dd80000080000001000001000001
=Costs_dearest_arm#a5dc351b ba165e16 32768 eb41801b7487a42687000101909d87aef0811b7481000181000101000181e1268770f68700018700010110dd87aef087cb108700018700010110dd87c93b8700010100018700010110dd87528387f36787000001000080
=Costs_of_new_node#7d38961a 71d986de 65536 cb1080cb1080cb108000018000010110dd80cb108070f68000018000010110dd8010dd8000017e909d7eaef07e1b747e00017e00010100017ee1260170f60100010100010110dd01aef001cb100100010100010110dd01c93b0100010100010100010110dd8010dd801b747e00000194ff7ecb107ecb107e00017e00010110dd7eabc37e00017e00000100000110dd7ecb1001cb1001cb100100010100010110dd01abc301000101000001000001514c7e27897e00017ef9e580000001000001000001000001
=Costs_position#8e6c9030 d73ac0fc 131072 dd1b80
=Costs_total#31f62b9f 99f07639 32768 000180cb1084163d83000101909d83aef07a1b747a00017a00010100017ae1268370f68300018300010110dd83aef083cb108300018300010110dd83c93b8300010100018300010110dd839e688300010100018310dd83000183000001000001000080
@./src/load/diagram_validation
=Checked_has_target#4ba83273 74158900 262144 2b33801b7480d4c58000017a0002802b337a1b747ad4c57a00010100017a000080
=is_valid_screen#849fa8c5 5bf43a47 64 93a28070f68000018000010110dd80d87180000001345080000001ea11802b33011b7401d4c501000101000201000001bb34801b74889570881b7488d4c58800010100028893a28870f68800018800010110dd8810dd88bb3488000001bc93801b748e8b388ebb348e000001e961801b748f8b388fbb348f000001000080000001
=valid_branch_links#9a37b9cd fcbde072 32768 34508000000178728000018000010110dd800000015f0c80000001585b801b748862c4874835850000012ddd85bb3487000080
=valid_links_end#942fad2a aeb092a0 32768 f4b3800000011b74871c6087bb3487000001000080
=valid_links_end#c488ad25 568e6d0b 32768 f4b3800000011b74849570831b7483d4c583000101000283bb3483000001000080
=valid_node_end#a1f4d6b1 6e0d1a1f 65536 93a28070f68000018000010110dd80ea11802b337e1b747ed4c57e00010100027e00000110dd80abc37e2a327e00000110dd7eabc301b68401000001daa97e000001
=valid_record_size#0f546c14 08a2ef59 524288 93a28070f68000018000010110dd80105280000001f64080c93b801b74831e3f8200018200010110dd82000001bb3482000080000001000001
=valid_records#6255d0ee 6c9b7bee 64 b06a80585b801b7499abc399a52699ad1099eebf99cdcb99000001000001000080000001
=validate_diagram#e8a00311 23458795 64 cb1080cb1080cb1080000180000280cb1001000101000101000280cd4980000001d8a380cb1080cb1080abc380c5498093a28070f68000018000010110dd80253e80000180000280000101585b801b7494abc3941b74943e8094a52694ad10932d52940000010000010002803e8080000001a3b801a526011b7401d4c50100010100020100000157d680bab7800001018c4e803e8080000080000001000001000001000001000001
@./src/lookup/answer
=describe#08558633 bb2f3f66 262144 af0480
=describe#0f1adfeb bb2f3f66 4194304 af0480
@./src/lookup/evidence
=gather#dbca47f0 b7a1f8ec 4194304 d5ed801b74832d3382a3b8863d34866c7186000186000001000001bb3482000080
=gather#f1b00029 b7a1f8ec 262144 d5ed801b74832d3381a3b8863d34866c7186000186000001000001bb3481000080
@./src/lookup/fixed_lookup
=follow#1c529033 cdcaf765 4194304 258680a3b883af2082af207f419f7fcb1081bfd280346d80000173a3b8773d34766c7176fc477600016f00017000000100017100028000017f00017c00017e00027fc93b7ec93b7f09838010dd7f13437e00017e1b747a55bb7993a277001177d94874bb347900017500000100017310dd7ee3f27e00017b2abb7c00017e00017510dd7ec93b7cc93b7c00017e10dd7d113b01a0020100010123250100010110dd01c93b01c93b01000101c93b7d1b747f358e7f88597ecb1080bfd280346d80000177a3b87a3d347a6c717afc477900017100017500000100017300028000017e00017d00017b00027ebb347ec93b7d00017d00017f000181000080
=follow_on_demand#c5f624b8 cdcaf765 2097152 258680a3b882af2080af207c419f7ccb107dbfd27c346d0100017ca3b8803d347f6c717ffc477f00017a00016900000100017a00027c00017a00017a00017900027cc93b79c93b7c09838010dd7f13437f0001011b748555bb8593a282001182d94882bb348500017100000100017f10dd7fe3f27f00017e2abb7b00017f00017110dd7fc93b7bc93b7e00017f10dd78113b01a0020100010123250100010110dd01c93b01c93b01000101c93b781b747b358e7b88597acb107cbfd27b346d0100017ba3b87f3d347f6c717ffc477f00017900016f00000100017a00027b00017a00017900017600027abb347ac93b7800017800017f000180000080
=follow_on_demand#f09fe53b cdcaf765 8192 258680a3b882af2080af207b419f7bcb107dbfd27c346d0100017ca3b8803d347f6c717ffc477f00017a00016b00000100017a00027c00017a00017a00017900027bc93b79c93b7b09837f10dd7f13437f0001011b748555bb8593a282001182d94882bb348500017100000100017f10dd7fe3f27f00017e2abb7b00017f00017110dd7fc93b7bc93b7e00017f10dd78113b01a0020100010123250100010110dd01c93b01c93b01000101c93b781b747b358e7a885979cb107cbfd27b346d0100017ba3b87f3d347f6c717ffc477f00017800017000000100017a00027b00017a000178000176000279bb3479c93b7800017800017f000180000080
=in_memory#bb63add9 62fbb1aa 8388608 5d4880bab7800001018c4e803a2f801b7489feb5893a2f801b74889285880001881b747c585b7b00017910dd88947a880001882abb7f10dd88585b7fbb3488000180585b82cb10871b748d10878d035a8d95b882bb348d0001870001011b7482d2a8820001731b7482585b8000018010dd82035a80585b73000180a3b880585b0110dd8000007e00007e
@./src/lookup/record
=signature_index#a6c8bed1 7f3eb404 4194304 f8d880
=type_name#dd8a9667 d650765b 4194304 2d8580000080000001
@./src/lookup/source
=Source_eight_at#076d27a0 d0cc5153 16777216 93a280000180000176000080
=Source_eight_at#15f74781 00000000 4194304 000080
=Source_get#152b9abd 10ada94f 16384 cb108000016ccb1080420c0100010100010110dd01585b0100010110dd01b9c40100010100010110dd010001010001015bae8000017e00017e10dd8000017e9dac7e1b747e00017e00016e10dd7e1b747e92e47e3c3f0100017e00016e000080
=Source_get#511ef15c cc97e221 1048576 cb10801b748000017f00017c000080
=Source_get#87994406 64f07f6c 8388608 cb108000016ccb1080420c0100010100010110dd01585b0100010110dd01b9c40100010100010110dd010001010001015bae8000017e00017d10dd8000017ecb107d1b747d00017d00016d10dd7d1b747d92e47d3c3f0100017d00016d000080
=Source_recall#1f8beb7a cc97e221 16777216 cb10801b7480000180000101000080
=Source_recall#7ee1d53a 6a33d6c6 2097152 cb1080420c0100010100010110dd01585b0100010110dd01b9c40100010100010110dd010001010001015bae80000180000101000080
@./src/signature
=Offset_where#c505a958 1533d063 1048576 cb10807d9780000080
@./tests/catalogs
=stamp#eb4c8a7e 6d8773d2 32768 0001801b74868af386000080
@./tests/disk
=file#3d8fc48d 569d80e8 65536 d15a80cb10802a327dcb107fcb107f585b7b1b7493a34c9300007bcb107dcb107d2a327bcb107ccb107c2a327b51d079
=known_format#e79e7200 79db72a6 32768 3e8080585b7d585b7f794580585b80000080
=later_offset#c6ba81ef 99babae4 256 d15a80cb1080f73e7ecb107ecb107e97cd7ccb107ccb107c97cd7acb107acb107a42e77797cd79
=magic_number#0b98f744 a1d1e986 2048 abc380c64179cb1080cb1080cb107ecb107ec6417dc6417b00017e000180585b801b7486000286585b84a3b8833e808300017fd78282bb3486000080
=mostly_zeros#b3a3002a 30ee5a9c 16384 585b801b748fc6418f000080
=refinements#fbfe0e23 6dbcf0ba 512 c79380585b7d10dd80a8d37fabc380c641801b748532ac841b748793a2860476863e8083d78285bb3486000001c64184000080
=signatures#09382e7f e9338f43 1 0001801b7497121697585b91517a976a5897000197585b91cb1093121693bb3491000191000197000001cb1080000180585b01000080
@./tests/plain
=best_signature#7a806bfa 734d5f7c 1024 0001801b74993e80990001801b7480abc301000101bb340100018000028010dd80cb107f00017fbb3499000080
=passes#996df70b 659c47fc 8388608 1b7480a70f80000074
