item,value
fine_gold_per_gram,12000
bail_grams,0.5
wastage_percent,8
making_per_gram,900
least_making,3000
setting_per_stone,25
setting_per_main_stone,400
gst_percent,3
