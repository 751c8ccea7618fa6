{"luck":1,"year":1626,"season":"spring","garden":{"tulips":[[8,{"bulb":{"variety":2,"genes":{"color":"scarlet","ground":"yellow","form":"pointed","streak":"feathered","vigor":"steady"},"health":"clean","weight":350},"plot":11,"is_seeding":false}],[1,{"bulb":{"variety":0,"genes":{"color":"crimson","ground":"white","form":"cup","streak":"flamed","vigor":"steady"},"health":{"sick":4},"weight":175},"plot":1,"is_seeding":false}],[13,{"bulb":{"variety":8,"genes":{"color":"scarlet","ground":"white","form":"parrot","streak":"marbled","vigor":"steady"},"health":"clean","weight":120},"is_seeding":false}],[3,{"bulb":{"variety":3,"genes":{"color":"violet","ground":"white","form":"cup","streak":"marbled","vigor":"steady"},"health":"clean","weight":420},"plot":4,"is_seeding":true}],[4,{"bulb":{"variety":0,"genes":{"color":"crimson","ground":"white","form":"cup","streak":"flamed","vigor":"steady"},"health":"clean","weight":348},"plot":5,"is_seeding":false}],[5,{"bulb":{"variety":2,"genes":{"color":"scarlet","ground":"yellow","form":"pointed","streak":"feathered","vigor":"steady"},"health":{"sick":5},"weight":30},"plot":6,"is_seeding":false}],[6,{"bulb":{"variety":1,"genes":{"color":"rose","ground":"white","form":"cup","streak":"feathered","vigor":"hardy"},"health":"clean","weight":355},"plot":9,"is_seeding":false}],[7,{"bulb":{"variety":4,"genes":{"color":"scarlet","ground":"yellow","form":"parrot","streak":"marbled","vigor":"delicate"},"health":"clean","weight":335},"plot":10,"is_seeding":false}],[10,{"bulb":{"variety":0,"genes":{"color":"crimson","ground":"white","form":"cup","streak":"flamed","vigor":"steady"},"health":{"sick":2},"weight":157},"plot":7,"is_seeding":false}],[11,{"bulb":{"variety":6,"genes":{"color":"crimson","ground":"yellow","form":"cup","streak":"flamed","vigor":"steady"},"health":{"sick":0},"weight":120},"plot":8,"is_seeding":false}],[12,{"bulb":{"variety":7,"genes":{"color":"scarlet","ground":"yellow","form":"cup","streak":"marbled","vigor":"steady"},"health":"clean","weight":120},"is_seeding":false}]],"next_id":14,"has_canal_bed":false},"varieties":[{"name":"Gouda","origin":"inherited"},{"name":"Liefkens","origin":"inherited"},{"name":"Brabanson","origin":"inherited"},{"name":"van der Eyck","origin":"inherited"},{"name":"Catelijn","origin":"inherited"},{"name":"Bolwerk","origin":{"bought":{"color":"scarlet","ground":"white","form":"cup","streak":"feathered"}}},{"name":"Coornhart","origin":{"raised":[0,4,1623]}},{"name":"Pottebacker","origin":{"raised":[0,4,1623]}},{"name":"Oudenaerde","origin":{"raised":[0,4,1623]}}],"nursery":{"trays":[{"mother":3,"father":0,"sown":1626,"seeds":[{"color":"violet","ground":"white","form":"cup","streak":"flamed","vigor":"steady"},{"color":"plum","ground":"white","form":"cup","streak":"flamed","vigor":"steady"},{"color":"violet","ground":"white","form":"cup","streak":"flamed","vigor":"steady"}]}]},"catalog":{"blooms":[{"year":1623,"bulb":0,"variety":0,"look":{"color":"crimson","ground":"white","form":"cup","streak":"flamed"},"price":492},{"year":1623,"bulb":1,"variety":0,"look":{"color":"crimson","ground":"white","form":"cup","streak":"flamed"},"price":492},{"year":1623,"bulb":2,"variety":1,"look":{"color":"rose","ground":"white","form":"cup"},"price":16},{"year":1623,"bulb":3,"variety":3,"look":{"color":"violet","ground":"white","form":"cup"},"price":30},{"year":1623,"bulb":4,"variety":0,"look":{"color":"crimson","ground":"white","form":"cup"},"price":22},{"year":1623,"bulb":5,"variety":2,"look":{"color":"scarlet","ground":"yellow","form":"pointed","streak":"feathered"},"price":225},{"year":1623,"bulb":7,"variety":4,"look":{"color":"scarlet","ground":"yellow","form":"parrot"},"price":22},{"year":1623,"bulb":8,"variety":2,"look":{"color":"scarlet","ground":"yellow","form":"pointed"},"price":15},{"year":1624,"bulb":8,"variety":2,"look":{"color":"scarlet","ground":"yellow","form":"pointed"},"price":15},{"year":1624,"bulb":1,"variety":0,"look":{"color":"crimson","ground":"white","form":"cup","streak":"flamed"},"price":328},{"year":1624,"bulb":2,"variety":1,"look":{"color":"rose","ground":"white","form":"cup"},"price":16},{"year":1624,"bulb":3,"variety":3,"look":{"color":"violet","ground":"white","form":"cup"},"price":30},{"year":1624,"bulb":4,"variety":0,"look":{"color":"crimson","ground":"white","form":"cup"},"price":22},{"year":1624,"bulb":5,"variety":2,"look":{"color":"scarlet","ground":"yellow","form":"pointed","streak":"feathered"},"price":225},{"year":1624,"bulb":6,"variety":1,"look":{"color":"rose","ground":"white","form":"cup"},"price":16},{"year":1624,"bulb":7,"variety":4,"look":{"color":"scarlet","ground":"yellow","form":"parrot"},"price":22},{"year":1624,"bulb":10,"variety":0,"look":{"color":"crimson","ground":"white","form":"cup","streak":"flamed"},"price":328},{"year":1625,"bulb":8,"variety":2,"look":{"color":"scarlet","ground":"yellow","form":"pointed"},"price":15},{"year":1625,"bulb":1,"variety":0,"look":{"color":"crimson","ground":"white","form":"cup","streak":"flamed"},"price":328},{"year":1625,"bulb":2,"variety":1,"look":{"color":"rose","ground":"white","form":"cup","streak":"feathered"},"price":252},{"year":1625,"bulb":3,"variety":3,"look":{"color":"violet","ground":"white","form":"cup"},"price":30},{"year":1625,"bulb":4,"variety":0,"look":{"color":"crimson","ground":"white","form":"cup"},"price":22},{"year":1625,"bulb":6,"variety":1,"look":{"color":"rose","ground":"white","form":"cup"},"price":16},{"year":1625,"bulb":7,"variety":4,"look":{"color":"scarlet","ground":"yellow","form":"parrot"},"price":22},{"year":1625,"bulb":10,"variety":0,"look":{"color":"crimson","ground":"white","form":"cup","streak":"flamed"},"price":328},{"year":1626,"bulb":8,"variety":2,"look":{"color":"scarlet","ground":"yellow","form":"pointed"},"price":15},{"year":1626,"bulb":1,"variety":0,"look":{"color":"crimson","ground":"white","form":"cup","streak":"flamed"},"price":328},{"year":1626,"bulb":2,"variety":1,"look":{"color":"rose","ground":"white","form":"cup","streak":"feathered"},"price":252},{"year":1626,"bulb":3,"variety":3,"look":{"color":"violet","ground":"white","form":"cup"},"price":30},{"year":1626,"bulb":4,"variety":0,"look":{"color":"crimson","ground":"white","form":"cup"},"price":22},{"year":1626,"bulb":6,"variety":1,"look":{"color":"rose","ground":"white","form":"cup"},"price":16},{"year":1626,"bulb":7,"variety":4,"look":{"color":"scarlet","ground":"yellow","form":"parrot"},"price":22},{"year":1626,"bulb":10,"variety":0,"look":{"color":"crimson","ground":"white","form":"cup","streak":"flamed"},"price":328},{"year":1626,"bulb":11,"variety":6,"look":{"color":"crimson","ground":"yellow","form":"cup","streak":"flamed"},"price":352}]},"ledger":{"sales":[{"year":1623,"bulb":0,"variety":0,"look":{"color":"crimson","ground":"white","form":"cup","streak":"flamed"},"price":492},{"year":1626,"bulb":2,"variety":1,"look":{"color":"rose","ground":"white","form":"cup","streak":"feathered"},"price":252}]},"journal":[{"year":1623,"season":"autumn","event":{"divided":0}},{"year":1624,"season":"spring","event":{"broke":[10,0]}},{"year":1625,"season":"spring","event":{"broke":[2,1]}},{"year":1625,"season":"autumn","event":{"withered":5}},{"year":1625,"season":"autumn","event":{"left_nursery":6}},{"year":1625,"season":"autumn","event":{"left_nursery":7}},{"year":1625,"season":"autumn","event":{"left_nursery":8}},{"year":1626,"season":"spring","event":{"broke":[11,6]}},{"year":1626,"season":"spring","event":{"first_flowered":[11,6]}}],"lots_bought":[],"spent":252}
