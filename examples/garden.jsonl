{"time":"2027-01-05T09:30:10Z","author":"Ann","op":"insert","at":0,"text":"A garden for Alder Street\n\nThis document is "}
{"time":"2027-01-05T09:30:18Z","author":"Ann","op":"insert","at":44,"text":"about some ideas we have had regarding the "}
{"time":"2027-01-05T09:30:26Z","author":"Ann","op":"insert","at":87,"text":"empty lot on Alder Street, and "}
{"time":"2027-01-05T09:30:32Z","author":"Ann","op":"insert","at":118,"text":"what might possibly be done with it in the future. The "}
{"time":"2027-01-05T09:30:50Z","author":"Ann","op":"insert","at":173,"text":"lot has been vacant since the bakery closed, and "}
{"time":"2027-01-05T09:31:05Z","author":"Ann","op":"insert","at":222,"text":"the council will lease it for a token rent.\n\n"}
{"time":"2027-01-05T09:31:22Z","author":"Ann","op":"insert","at":267,"text":"Layout. Twelve raised beds face south, "}
{"time":"2027-01-05T09:31:36Z","author":"Ann","op":"insert","at":306,"text":"with paths wide enough for a wheelchair. "}
{"time":"2027-01-05T09:31:47Z","author":"Ann","op":"insert","at":347,"text":"A shed and three compost bays stand along the north "}
{"time":"2027-01-05T09:31:56Z","author":"Ann","op":"insert","at":399,"text":"wall.\n\n"}
{"time":"2027-01-05T09:35:10Z","author":"Bo","op":"insert","at":406,"text":"Water. We will run a hose from the "}
{"time":"2027-01-05T09:35:24Z","author":"Bo","op":"insert","at":441,"text":"library's outside tap and take turns watering "}
{"time":"2027-01-05T09:35:36Z","author":"Bo","op":"insert","at":487,"text":"by hand every evening. July and "}
{"time":"2027-01-05T09:35:47Z","author":"Bo","op":"insert","at":519,"text":"August are the months to worry about.\n\n"}
{"time":"2027-01-05T09:36:02Z","author":"Bo","op":"insert","at":293,"text":" of untreated larch"}
{"time":"2027-01-05T09:36:18Z","author":"Bo","op":"insert","at":577,"text":"Budget. Timber and soil come to about 2,400, the shed to "}
{"time":"2027-01-05T09:36:36Z","author":"Bo","op":"insert","at":634,"text":"900 and tools to 300. We have pledges for half of "}
{"time":"2027-01-05T09:36:58Z","author":"Bo","op":"insert","at":684,"text":"that, and will ask the neighborhood fund for "}
{"time":"2027-01-05T09:37:11Z","author":"Bo","op":"insert","at":729,"text":"the rest.\n\n"}
{"time":"2027-01-05T09:43:26Z","author":"Chidi","op":"insert","at":425,"text":"Planting. Beans, chard and potatoes go in "}
{"time":"2027-01-05T09:43:32Z","author":"Chidi","op":"insert","at":467,"text":"first, because they forgive beginners. Two beds "}
{"time":"2027-01-05T09:43:47Z","author":"Chidi","op":"insert","at":515,"text":"are kept for the school, and a strip of "}
{"time":"2027-01-05T09:44:02Z","author":"Chidi","op":"insert","at":555,"text":"lavender and borage by the gate will feed "}
{"time":"2027-01-05T09:44:24Z","author":"Chidi","op":"insert","at":597,"text":"the bees.\n\n"}
{"time":"2027-01-05T09:44:43Z","author":"Ann","op":"insert","at":538,"text":", whose pupils will sow them in "}
{"time":"2027-01-05T09:44:58Z","author":"Ann","op":"insert","at":570,"text":"April"}
{"time":"2027-01-05T09:47:17Z","author":"Dana","op":"insert","at":960,"text":"Notes from the meeting. Present: eleven residents and one dog. Mrs. Okafor asked about foxes. There was a long discussion of whether rhubarb is a fruit. Someone has a spare wheelbarrow but its tire is flat. Nobody knows who has the key to the gate. The next meeting will be held when the hall's heating has been repaired.\n\n"}
{"time":"2027-01-05T09:51:37Z","author":"Chidi","op":"delete","at":27,"length":142}
{"time":"2027-01-05T09:51:51Z","author":"Chidi","op":"insert","at":27,"text":"We propose to turn the empty lot "}
{"time":"2027-01-05T09:51:58Z","author":"Chidi","op":"insert","at":60,"text":"on Alder Street into a garden that "}
{"time":"2027-01-05T09:52:06Z","author":"Chidi","op":"insert","at":95,"text":"feeds twenty households by next summer. "}
{"time":"2027-01-05T10:04:28Z","author":"Ann","op":"insert","at":1249,"text":"Next steps. Sign the lease in "}
{"time":"2027-01-05T10:04:49Z","author":"Ann","op":"insert","at":1279,"text":"February, test the soil in March, and build the "}
{"time":"2027-01-05T10:05:05Z","author":"Ann","op":"insert","at":1327,"text":"beds over the first weekend of April. Everyone is welcome, and "}
{"time":"2027-01-05T10:05:15Z","author":"Ann","op":"insert","at":1390,"text":"gloves are provided.\n\n"}
{"time":"2027-01-05T10:05:27Z","author":"Dana","op":"insert","at":231,"text":" The lease runs for five years, and can be renewed."}
{"time":"2027-01-05T10:46:35Z","author":"Ann","op":"delete","at":977,"length":323}
{"time":"2027-01-05T10:48:54Z","author":"Dana","op":"move","at":814,"length":163,"to":284}
{"time":"2027-01-05T10:54:06Z","author":"Dana","op":"delete","at":832,"length":97}
{"time":"2027-01-05T10:54:20Z","author":"Dana","op":"insert","at":832,"text":"Gutters on the shed and the library roof fill two 1,000-liter "}
{"time":"2027-01-05T10:54:31Z","author":"Dana","op":"insert","at":894,"text":"tanks, which feed drip lines on a timer, so nobody has "}
{"time":"2027-01-05T10:54:48Z","author":"Dana","op":"insert","at":949,"text":"to carry a can. "}
{"time":"2027-01-05T11:03:07Z","author":"Ann","op":"delete","at":292,"length":71}
{"time":"2027-01-05T11:03:23Z","author":"Ann","op":"insert","at":292,"text":"The beds, shed, tanks and tools will cost 4,300 in all. "}
{"time":"2027-01-05T11:03:35Z","author":"Ann","op":"insert","at":348,"text":""}
{"time":"2027-01-05T11:03:51Z","author":"Bo","op":"delete","at":652,"length":7}
{"time":"2027-01-05T11:03:58Z","author":"Bo","op":"insert","at":652,"text":"are kind to"}
{"time":"2027-01-05T11:07:11Z","author":"Chidi","op":"move","at":590,"length":224,"to":778}
{"time":"2027-01-05T11:07:24Z","author":"Bo","op":"insert","at":1163,"text":" Bring a mug."}
{"time":"2027-01-05T11:07:33Z","author":"Chidi","op":"delete","at":730,"length":46}
