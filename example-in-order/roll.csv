name,voting,first day,last day
Ada,yes,2019-04-01,
Ben,yes,2019-04-01,
Cleo,yes,2020-09-14,
Dev,yes,2021-01-11,
Esi,yes,2022-06-01,
Farid,yes,2023-02-20,
Gwen,yes,2025-10-06,
Hugo,yes,2020-03-02,2026-11-30
Ines,no,2026-12-01,
