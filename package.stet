stet 55 sha384:26ddffcae810c9e652173bd82c143449b901fbec22662ef3d37be99e9c436ea6b13803723d2f2c6d0cbd96cded67af8a

// The layers. Each can import only libraries and other layers, and never in a cycle.
folder src/shop restricted
folder src/loading restricted
folder src/batching restricted
folder src/machines trusted  // A restricted folder can't have `atomic` blocks.
folder src/reporting restricted

// All that this program may access. If its code needs more, stet check says what to add.
limits src/main.stet
  may read args
  only src/main may use files
