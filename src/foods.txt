# The built-in tree. Each line has a name and any synonyms, and is indented under its category.
foods, food
  fruits
    citrus
      lemon
      lime
      orange
      grapefruit
      mandarin, tangerine, clementine, satsuma
      kumquat
      pomelo
      yuzu
    berries
      strawberry
      raspberry
      blackberry, bramble
      blueberry
      cranberry
      gooseberry
      currant, blackcurrant, redcurrant
      grape
    orchard fruits
      pip fruits
        apple
        pear
        quince
        medlar
        loquat
      stone fruits
        peach
        plum
        cherry
        apricot
        nectarine
        damson
        olive
    warm-climate fruits
      tropical fruits
        banana
        mango
        pineapple
        papaya, pawpaw
        guava
        lychee, litchi
        passion fruit
        coconut
      subtropical fruits
        fig
        date
        pomegranate
        kiwi, kiwifruit
        persimmon, kaki
        avocado
      melons
        watermelon
        cantaloupe, rockmelon
        honeydew
        galia
  vegetables, veg, veggies
    underground vegetables
      roots
        carrot
        parsnip
        beet, beetroot
        radish
        turnip
        rutabaga, swede
        celeriac
      tubers
        potato, spud
        sweet potato, kumara
        yam
        cassava, manioc, yuca
        taro
      onion family
        onion
        garlic
        leek
        shallot
        scallion, spring onion, green onion
    greens
      leaves
        lettuce
        spinach
        arugula, rocket
        chard, silverbeet
        watercress, cress
        endive
      cabbage family
        cabbage
        broccoli
        cauliflower
        kale
        brussels sprout, sprout
        bok choy, pak choi
        kohlrabi
      stalks and buds
        celery
        asparagus
        artichoke
        fennel
        rhubarb
    fruiting vegetables
      nightshades
        tomato
        eggplant, aubergine, brinjal
        bell pepper, pepper, capsicum
        chili, chilli, pepper, jalapeño
        tomatillo
      gourds
        pumpkin, squash
        butternut, butternut squash, squash
        zucchini, courgette
        cucumber
        marrow
      pods
        pea
        green bean, string bean, bean
        fava, broad bean, bean
        soybean, edamame, bean
        chickpea, garbanzo
        lentil
        okra
  grain foods
    breads
      loaves
        sourdough
        baguette, french stick
        rye bread, rye
        ciabatta
        brioche
        challah
        pumpernickel
        cornbread
      flatbreads
        pita, pitta
        naan
        tortilla
        chapati, roti
        focaccia
        lavash
        matzo
        pizza
      small breads
        bagel
        pretzel
        roll, bun, bap
        crumpet
        english muffin, muffin
        scone, biscuit
    noodles
      pasta
        spaghetti
        penne
        macaroni
        lasagna, lasagne
        ravioli
        fusilli
        linguine
        gnocchi
      asian noodles
        ramen
        udon
        soba
        glass noodle
        lo mein
    cereals, grains
      rice
      wheat
      oat
      barley
      rye grain, rye
      corn, maize, sweetcorn
      millet
      quinoa
  animal foods
    meats
      red meats
        beef, steak
        pork
        lamb, mutton
        venison
        veal
        goat
      poultry
        chicken
        turkey
        duck
        goose
        quail
        pheasant
      cured meats
        bacon
        ham
        salami
        chorizo
        pepperoni
        pastrami
        sausage
    seafood
      fish
        salmon
        tuna
        cod
        trout
        sardine, pilchard
        mackerel
        herring
        haddock
        anchovy
        perch
        eel
      shellfish
        shrimp, prawn
        crab
        lobster
        oyster
        mussel
        clam
        scallop
        squid, calamari
    dairy and eggs, dairy
      cheeses
        cheddar
        brie
        mozzarella
        parmesan, parmigiano
        feta
        gouda
        stilton
        camembert
        edam
        ricotta
      fresh dairy
        milk
        butter
        cream
        yogurt, yoghurt
        kefir
      egg
  sweets, desserts
    baked sweets
      cakes
        sponge cake, sponge
        cheesecake
        brownie
        cupcake, fairy cake
        sweet muffin, muffin
        carrot cake
        pancake
        waffle
      pastries
        croissant
        éclair
        doughnut, donut
        baklava
        strudel
        pie
        tart
        danish
      cookies
        shortbread, biscuit
        gingerbread, biscuit
        macaron
        macaroon
        biscotti
        wafer
    spoon desserts
      frozen desserts
        ice cream, gelato
        sorbet
        granita
        kulfi
        sundae
      puddings
        custard
        mousse
        trifle
        tiramisu
        flan, crème caramel
        crème brûlée
        jelly, jello
    candies
      chocolate
      toffee
      fudge
      licorice, liquorice
      marshmallow
      nougat
      lollipop
      cotton candy, candyfloss
  flavorings, flavourings
    seasonings
      herbs
        basil
        parsley
        mint
        thyme
        rosemary
        sage
        dill
        oregano
        chive
        cilantro, coriander
      spices
        black pepper, pepper, peppercorn
        cinnamon
        cumin
        ginger
        nutmeg
        clove
        turmeric
        paprika
        saffron
        vanilla
        coriander seed, coriander
      salt
    condiments
      sauces
        ketchup, catsup
        mustard
        mayonnaise, mayo
        soy sauce
        pesto
        salsa
        gravy
        vinegar
      sweet spreads
        honey
        jam, jelly
        marmalade
        maple syrup
        molasses, treacle
    nuts and seeds
      nuts
        almond
        walnut
        hazelnut, filbert
        cashew
        pecan
        pistachio
        peanut, groundnut
        chestnut
      seeds
        sesame
        poppy seed
        sunflower seed
        flaxseed, linseed
        chia
