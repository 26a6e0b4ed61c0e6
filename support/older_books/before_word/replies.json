{"projects": {"Mill": {"id": "06649f32dae5807bdbdd220a0da8a961", "name": "Mill", "place": "", "building": "other", "architect_id": "06649f32dad5e0502cb83e238765d4af", "architect": "Holt", "record": {"completed": 4, "typical_delay": 40}, "schedule": {"funding": {"announced": "2019-01-01", "actual": "2019-02-10"}, "layout": {"announced": "2019-06-01", "actual": "2019-07-11"}}, "forecast": {"opens": {"day": "2019-02-10", "is_actual": true}, "closes": {"day": "2019-07-11", "is_actual": true}, "stage": "fixed"}, "lead": {"assignee_id": "m06649f32d95710f7e56dea392afda99f", "revision": 1}, "consultant": "Partner", "outreach": {"first": "2021-02-25", "last": "2021-02-25", "again": "2021-03-25"}}, "Hall": {"id": "06649f32db0c90922b879c7818c6b1af", "name": "Hall", "place": "", "building": "other", "architect_id": "06649f32dad5e0502cb83e238765d4af", "architect": "Holt", "record": {"completed": 4, "typical_delay": 40}, "schedule": {"funding": {"announced": "2020-10-01", "actual": "2020-11-10"}, "layout": {"announced": "2021-01-01"}}, "forecast": {"opens": {"day": "2020-11-10", "is_actual": true}, "closes": {"day": "2021-02-10", "is_actual": false}, "stage": "lapsed"}, "lead": {"assignee_id": "m06649f32d95710f7e56dea392afda99f", "closing": {"outcome": "lost", "closer_id": "m06649f32d95710f7e56dea392afda99f", "day": "2027-01-09"}, "revision": 2}, "consultant": "Partner", "outreach": {"first": "2021-02-25", "last": "2021-02-25", "again": "2021-03-25"}}, "Court": {"id": "06649f32db52e02a5711ac350d967401", "name": "Court", "place": "", "building": "other", "architect_id": "06649f32dad5e0502cb83e238765d4af", "architect": "Holt", "record": {"completed": 4, "typical_delay": 40}, "schedule": {"funding": {"actual": "2021-01-15"}, "layout": {"announced": "2099-04-01"}}, "forecast": {"opens": {"day": "2021-01-15", "is_actual": true}, "closes": {"day": "2099-05-11", "is_actual": false}, "stage": "open"}, "lead": {"assignee_id": "m06649f32d95710f7e56dea392afda99f", "revision": 1}, "consultant": "Partner", "outreach": {"first": "2021-02-25", "last": "2021-02-25", "again": "2021-03-25"}}, "Depot": {"id": "06649f32db6668e7640f14a766afa1a2", "name": "Depot", "place": "", "building": "other", "architect_id": "06649f32dad5e0502cb83e238765d4af", "architect": "Holt", "record": {"completed": 4, "typical_delay": 40}, "schedule": {"funding": {"announced": "2098-01-01"}, "layout": {"announced": "2099-01-01"}}, "forecast": {"opens": {"day": "2098-02-10", "is_actual": false}, "closes": {"day": "2099-02-10", "is_actual": false}, "stage": "early"}, "lead": {"assignee_id": "m06649f32d95710f7e56dea392afda99f", "revision": 1}, "consultant": "Partner", "outreach": {"first": "2021-02-25", "last": "2021-02-25", "again": "2021-03-25"}}, "Library": {"id": "06649f32db8990a59ffb04fcb6a41ffe", "name": "Library", "place": "", "building": "other", "architect_id": "06649f32dad5e0502cb83e238765d4af", "architect": "Holt", "record": {"completed": 4, "typical_delay": 40}, "schedule": {"funding": {"announced": "2020-03-01", "actual": "2021-02-20"}, "layout": {"announced": "2020-10-01"}}, "forecast": {"opens": {"day": "2021-02-20", "is_actual": true}, "closes": {"day": "2020-11-10", "is_actual": false}, "stage": "lapsed"}, "lead": {"assignee_id": "m06649f32d95710f7e56dea392afda99f", "closing": {"outcome": "lost", "closer_id": "m06649f32d95710f7e56dea392afda99f", "day": "2027-01-09"}, "revision": 2}, "consultant": "Partner", "outreach": {"first": "2021-02-25", "last": "2021-02-25", "again": "2021-03-25"}}}, "histories": {"Mill": [{"id": "06649f32db04c0e6c2a6d9c24f15a9dd", "author": "Partner", "at": "2027-01-09T08:52:56.056Z", "happening": {"called": ["2021-02-25", "Not yet.", "2021-03-25", null]}}, {"id": "06649f32daf520e178016eee3d07a32c", "author": "Partner", "at": "2027-01-09T08:52:56.052Z", "happening": {"assigned": "Partner"}}, {"id": "06649f32dae581e8b73071bc083fb605", "author": "Partner", "at": "2027-01-09T08:52:56.048Z", "happening": "recorded"}], "Hall": [{"id": "06649f32db4728030fa5f88f5a722f7d", "author": "Partner", "at": "2027-01-09T08:52:56.073Z", "happening": {"closed": "lost"}}, {"id": "06649f32db33a0fd8a7333a62d472b84", "author": "Partner", "at": "2027-01-09T08:52:56.068Z", "happening": {"called": ["2021-02-25", "Not yet.", "2021-03-25", null]}}, {"id": "06649f32db2bd040989eb67cec336b71", "author": "Partner", "at": "2027-01-09T08:52:56.066Z", "happening": {"assigned": "Partner"}}, {"id": "06649f32db0c91a983dace335a9697ff", "author": "Partner", "at": "2027-01-09T08:52:56.058Z", "happening": "recorded"}], "Court": [{"id": "06649f32db6280490ea1ea09f31bbd3e", "author": "Partner", "at": "2027-01-09T08:52:56.080Z", "happening": {"called": ["2021-02-25", "Not yet.", "2021-03-25", null]}}, {"id": "06649f32db5ab00f8db0ef9c8a2d4353", "author": "Partner", "at": "2027-01-09T08:52:56.078Z", "happening": {"assigned": "Partner"}}, {"id": "06649f32db52e1e89a674be57db6359e", "author": "Partner", "at": "2027-01-09T08:52:56.076Z", "happening": "recorded"}], "Depot": [{"id": "06649f32db7dd8172a8936fe9904e4ef", "author": "Partner", "at": "2027-01-09T08:52:56.087Z", "happening": {"called": ["2021-02-25", "Not yet.", "2021-03-25", null]}}, {"id": "06649f32db760823c7691b898a96c683", "author": "Partner", "at": "2027-01-09T08:52:56.085Z", "happening": {"assigned": "Partner"}}, {"id": "06649f32db6669e12957cfba666031c9", "author": "Partner", "at": "2027-01-09T08:52:56.081Z", "happening": "recorded"}], "Library": [{"id": "06649f32dba4e8995fe4fdf6c5591a87", "author": "Partner", "at": "2027-01-09T08:52:56.097Z", "happening": {"closed": "lost"}}, {"id": "06649f32db9d18294c93846993151cc5", "author": "Partner", "at": "2027-01-09T08:52:56.095Z", "happening": {"called": ["2021-02-25", "Not yet.", "2021-03-25", null]}}, {"id": "06649f32db9548c1a844c1fc1d8dbd33", "author": "Partner", "at": "2027-01-09T08:52:56.093Z", "happening": {"assigned": "Partner"}}, {"id": "06649f32db8991cdb057c536c5c07d44", "author": "Partner", "at": "2027-01-09T08:52:56.090Z", "happening": "recorded"}]}, "results": {"Hall": {"id": "06649f32db0c90922b879c7818c6b1af", "name": "Hall", "architect_id": "06649f32dad5e0502cb83e238765d4af", "architect": "Holt", "consultant_id": "m06649f32d95710f7e56dea392afda99f", "consultant": "Partner", "outcome": "lost", "approach": "after_window", "day": "2027-01-09"}, "Library": {"id": "06649f32db8990a59ffb04fcb6a41ffe", "name": "Library", "architect_id": "06649f32dad5e0502cb83e238765d4af", "architect": "Holt", "consultant_id": "m06649f32d95710f7e56dea392afda99f", "consultant": "Partner", "outcome": "lost", "approach": "after_window", "day": "2027-01-09"}}}