生産計画
| 品番 | 数量 | 備考 |
| {AB-1234} | 1,200個 | 午前中に出荷 |
| {C-7} | 350個 | 検査のあとで出荷する。 |
! | {XYZ-9} | 80個 | 高温注意 |
