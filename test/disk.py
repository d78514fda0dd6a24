"""Waits for the browser's storage, makes it slow or refusing, and changes what's in it."""
from chromium import Tab

# JavaScript to run before the page's own.
REFUSE_STORAGE = "IDBFactory.prototype.open = () => { throw new DOMException('', 'SecurityError') }"

REFUSE_VERDICTS = """const {getAll} = IDBObjectStore.prototype
  IDBObjectStore.prototype.getAll = function (keys) {
    if (keys?.lower == 'verdicts/') throw new DOMException('', 'SecurityError')
    return getAll.apply(this, arguments)
  }"""


def await_saves(tab):
    """The page asks before it's left, for as long as it has anything that isn't on disk."""
    tab.until("dispatchEvent(new Event('beforeunload', {cancelable: true}))")


def clear_site_data(tab):
    await_saves(tab)
    tab.call("Storage.clearDataForOrigin", origin=tab.run("origin"), storageTypes="all")


def hold_disk(tab):
    """Holds up every tab's reads until `release_disk`, with a write that goes on and on."""
    tab.run("""window.held = window.done = false;
      indexedDB.databases().then(found => found.forEach(({name}) =>
      indexedDB.open(name).onsuccess = ({target: {result: db}}) => {
        const store = db.transaction([...db.objectStoreNames], 'readwrite')
          .objectStore(db.objectStoreNames[0])
        const hold = () => { store.count().onsuccess = () => { window.held = true; window.done || hold() } }
        hold()
      }))""")
    tab.until("window.held")


def release_disk(tab):
    tab.run("window.done = true")


def holding_up(slow):
    """JavaScript to run before the page's own. It holds up one tab's reading of "season", or of
    records such as "dishes/", until `release_reading`. `window.held` says that it has begun to."""
    return """(slow => {
      const release = async () => {
        window.held = true
        while (!window.is_released) await new Promise(wake => setTimeout(wake, 20))
      }
      const [{arrayBuffer}, {getAll}] = [Blob.prototype, IDBObjectStore.prototype]
      if (slow == 'season') Blob.prototype.arrayBuffer = function () {
        return release().then(() => arrayBuffer.call(this))
      }
      IDBObjectStore.prototype.getAll = function (keys) {
        if (keys?.lower == slow) this.transaction.addEventListener('complete', event => {
          event.stopImmediatePropagation()
          release().then(() => this.transaction.dispatchEvent(new Event('complete')))
        }, {capture: true, once: true})
        return getAll.apply(this, arguments)
      }
    })(%r)""" % slow


def release_reading(tab):
    tab.run("window.is_released = true")


def change_files(browser, code):
    """Runs JavaScript on `files`, the page's store, from a tab that isn't running the page."""
    tab = Tab(browser, "/licenses.txt", ready="location.pathname == '/licenses.txt'")
    tab.run("""indexedDB.databases().then(([{name}]) =>
      indexedDB.open(name).onsuccess = ({target: {result: db}}) => {
        const files = db.transaction('files', 'readwrite').objectStore('files')
        files.transaction.oncomplete = () => { db.close(); window.done = true }
        %s
      })""" % code)
    tab.until("window.done")
    tab.close()


def copy_file(browser, source, target):
    put = f"files.put({{...event.target.result, key: {target!r}}})"
    change_files(browser, f"files.get({source!r}).onsuccess = event => {put}")


def remove_records(browser, name):
    change_files(browser, f"files.delete(IDBKeyRange.bound('{name}/', '{name}0'))")
