{"luck":330359800,"year":1623,"season":"autumn","garden":{"tulips":[[0,{"bulb":{"variety":0,"genes":{"color":"crimson","ground":"white","form":"cup","streak":"flamed","vigor":"steady"},"health":{"sick":3},"weight":125},"plot":0,"is_seeding":false}],[1,{"bulb":{"variety":0,"genes":{"color":"crimson","ground":"white","form":"cup","streak":"flamed","vigor":"steady"},"health":{"sick":2},"weight":210},"plot":1,"is_seeding":false}],[2,{"bulb":{"variety":1,"genes":{"color":"rose","ground":"white","form":"cup","streak":"feathered","vigor":"hardy"},"health":"clean","weight":265},"plot":2,"is_seeding":false}],[3,{"bulb":{"variety":3,"genes":{"color":"violet","ground":"white","form":"cup","streak":"marbled","vigor":"steady"},"health":"clean","weight":240},"plot":4,"is_seeding":false}],[4,{"bulb":{"variety":0,"genes":{"color":"crimson","ground":"white","form":"cup","streak":"flamed","vigor":"steady"},"health":"clean","weight":280},"is_seeding":false}],[5,{"bulb":{"variety":2,"genes":{"color":"scarlet","ground":"yellow","form":"pointed","streak":"feathered","vigor":"steady"},"health":{"sick":3},"weight":135},"plot":6,"is_seeding":false}],[6,{"bulb":{"variety":1,"genes":{"color":"rose","ground":"white","form":"cup","streak":"feathered","vigor":"hardy"},"health":"clean","weight":165},"plot":9,"is_seeding":false}],[7,{"bulb":{"variety":4,"genes":{"color":"scarlet","ground":"yellow","form":"parrot","streak":"marbled","vigor":"delicate"},"health":"clean","weight":205},"plot":10,"is_seeding":false}],[8,{"bulb":{"variety":2,"genes":{"color":"scarlet","ground":"yellow","form":"pointed","streak":"feathered","vigor":"steady"},"health":"clean","weight":190},"plot":11,"is_seeding":false}]],"next_id":9,"has_canal_bed":false},"varieties":[{"name":"Gouda","origin":"inherited"},{"name":"Liefkens","origin":"inherited"},{"name":"Brabanson","origin":"inherited"},{"name":"van der Eyck","origin":"inherited"},{"name":"Catelijn","origin":"inherited"}],"nursery":{"trays":[{"mother":0,"father":4,"sown":1623,"seeds":[{"color":"crimson","ground":"white","form":"cup","streak":"marbled","vigor":"steady"},{"color":"rose","ground":"white","form":"parrot","streak":"flamed","vigor":"steady"},{"color":"crimson","ground":"yellow","form":"parrot","streak":"flamed","vigor":"delicate"}]}]},"catalog":{"blooms":[{"year":1623,"bulb":0,"variety":0,"look":{"color":"crimson","ground":"white","form":"cup","streak":"flamed"},"price":492},{"year":1623,"bulb":1,"variety":0,"look":{"color":"crimson","ground":"white","form":"cup","streak":"flamed"},"price":492},{"year":1623,"bulb":2,"variety":1,"look":{"color":"rose","ground":"white","form":"cup"},"price":16},{"year":1623,"bulb":3,"variety":3,"look":{"color":"violet","ground":"white","form":"cup"},"price":30},{"year":1623,"bulb":4,"variety":0,"look":{"color":"crimson","ground":"white","form":"cup"},"price":22},{"year":1623,"bulb":5,"variety":2,"look":{"color":"scarlet","ground":"yellow","form":"pointed","streak":"feathered"},"price":225},{"year":1623,"bulb":7,"variety":4,"look":{"color":"scarlet","ground":"yellow","form":"parrot"},"price":22},{"year":1623,"bulb":8,"variety":2,"look":{"color":"scarlet","ground":"yellow","form":"pointed"},"price":15}]},"ledger":{"sales":[]},"journal":[],"lots_bought":[],"spent":0,"commissions":{"accepted":[{"call":{"year":1623,"collector":"visscher","wish":{"broken_form":["marbled","pointed"]}},"outcome":"open"}]}}
